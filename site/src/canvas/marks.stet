// Draws the fine marks on the paste.
import browser
import ../physics/vector { Vector }
import ../picture/close_up { Bead, CloseUp }
import ../picture/details { Bubble, Split }
import ../picture/field { Color }
import ../picture/lighting
import ./pen { Pen, add_disc, add_line, fill_disc, stroke_with }

const bead_radius = 0.42

// A pale lip under each dark line makes it read as a gap.
pub fn draw_cracks(pen: Pen, splits: [Split]) {
  for (color, shift) in [("#fffef8", Vector(0.14, 0.16)), ("#1f4a48", Vector {})] {
    for split in splits {
      pen.begin_path()
      add_line(pen, [split.from + shift, split.to + shift])
      stroke_with(pen, color, split.width)
    }
  }
}

pub fn draw_bubbles(pen: Pen, bubbles: [Bubble]) {
  pen.begin_path()
  for bubble in bubbles { add_disc(pen, bubble.center, bubble.radius) }
  stroke_with(pen, "rgb(235 255 245 / 0.4)", 0.13)
}

pub fn draw_close_up(pen: Pen, close_up: CloseUp) {
  draw_beads(pen, close_up.liquid)
  pen.fill_style = "#f7f4e6"
  for place in close_up.solid { fill_disc(pen, place, bead_radius) }
  pen.begin_path()
  for (from, to) in close_up.chains { add_line(pen, [from, to]) }
  stroke_with(pen, "#ff6a45", 0.24)
}

fn draw_beads(pen: Pen, beads: [Bead]) {
  for i, bead in beads {
    if i == 0 or bead.dye != beads[i - 1].dye or bead.dampness != beads[i - 1].dampness {
      Color { r, g, b } = lighting.dampened(Color.of(bead.dye), bead.dampness) * 92.0
      pen.fill_style = "rgb({r}% {g}% {b}%)"
    }

    fill_disc(pen, bead.position, bead_radius)
  }

  // A wet bead has a glint. It's too small for anyone to see that it's square.
  pen.fill_style = "rgb(255 255 255 / 0.8)"
  for bead in beads {
    size = 0.2 * bead.dampness
    if size > 0.0 {
      pen.fill_rect(bead.position.x - 0.22, bead.position.y - 0.24, size, size)
    }
  }
}
