// Draws the fine marks on the paste.
import browser
import ../physics/vector { Vector }
import ../picture/close_up { CloseUp }
import ../picture/details { Bubble, Split }
import ./pen { Pen, add_disc, add_line, fill_disc, stroke_with }

// A pale lip under each dark line makes it read as a gap.
pub fn draw_cracks(pen: Pen, splits: [Split]) {
  for (color, shift) in [("#fffef8", Vector(0.14, 0.16)), ("#1f4a48", Vector {})] {
    for split in splits {
      pen.begin_path()
      add_line(pen, [split.from + shift, split.to + shift])
      stroke_with(pen, color, split.width)
    }
  }
}

pub fn draw_bubbles(pen: Pen, bubbles: [Bubble]) {
  pen.begin_path()
  for bubble in bubbles { add_disc(pen, bubble.center, bubble.radius) }
  stroke_with(pen, "rgb(235 255 245 / 0.4)", 0.13)
}

pub fn draw_close_up(pen: Pen, close_up: CloseUp) {
  draw_grains(pen, close_up.liquid, "#4fbf8f")
  draw_grains(pen, close_up.solid, "#f7f4e6")
  pen.begin_path()
  for (from, to) in close_up.chains { add_line(pen, [from, to]) }
  stroke_with(pen, "#ff6a45", 0.24)
}

fn draw_grains(pen: Pen, places: [Vector], color: Str) {
  pen.fill_style = color
  for place in places { fill_disc(pen, place, 0.42) }
}
