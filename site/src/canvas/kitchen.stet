// Draws the tiled wall, the table and the glass dish.
import browser
import math { pi }
import ../physics/dish {
  Dish, corner_radius, floor_y, glass_thickness, rim_y, scene_height, table_y,
}
import ../physics/vector { Vector }
import ./pen { Pen, add_line, downward_fade, stroke_with }

const tile_width = 19.0
const tile_height = 9.5

pub fn draw_backdrop(pen: Pen, dish: Dish) {
  draw_wall(pen, dish)
  draw_table(pen, dish)
  pen.fill_style = "rgb(190 225 255 / 0.09)"
  pen.fill_rect(dish.left(), rim_y, dish.inner_width, table_y - rim_y)
}

fn draw_wall(pen: Pen, dish: Dish) {
  pen.fill_style = "#223052"
  pen.fill_rect(0, 0, dish.scene_width(), table_y)
  for row in 0..8 {
    for column in 0..9 {
      x = (F64(column) - 0.5 * F64(row % 2) - 0.15) * tile_width
      pen.fill_style = "hsl(221 38% {27 + (row * 5 + column * column * 3) % 4}%)"
      pen.begin_path()
      pen.round_rect(x, F64(row) * tile_height, tile_width - 0.4, tile_height - 0.4, 0.8)
      pen.fill()
    }
  }

  gloom = pen.create_radial_gradient(dish.middle(), 40, 15, dish.middle(), 40, 95)
  gloom.add_color_stop(0, "rgb(12 16 36 / 0)")
  gloom.add_color_stop(1, "rgb(12 16 36 / 0.65)")
  pen.fill_style = gloom
  pen.fill_rect(0, 0, dish.scene_width(), table_y)
}

fn draw_table(pen: Pen, dish: Dish) {
  width = dish.scene_width()
  pen.fill_style = downward_fade(pen, table_y, scene_height, ["#c98f55", "#a86d3b", "#7d4c27"])
  pen.fill_rect(0, table_y, width, scene_height - table_y)

  pen.begin_path()
  for line in 1..6 {
    (y, wave) = (table_y + F64(line) * 1.4, (F64(line) * 2.4).sin() * 1.6)
    pen.move_to(0, y)
    pen.bezier_curve_to(width * 0.3, y + wave, width * 0.6, y - wave, width, y + wave * 0.3)
  }

  stroke_with(pen, "rgb(80 40 10 / 0.2)", 0.15)
  pen.fill_style = "#e6b47c"
  pen.fill_rect(0, table_y, width, 0.4)

  pen.fill_style = "rgb(40 20 5 / 0.3)"
  pen.begin_path()
  pen.ellipse(dish.middle(), table_y, dish.middle() - dish.left(), 1.3, 0, 0, pi)
  pen.fill()
}

// The glass goes over everything that's in it.
pub fn draw_glass(pen: Pen, dish: Dish) {
  trace_glass(pen, dish)
  pen.fill_style = "rgb(112 150 190 / 0.8)"
  pen.fill()
  stroke_with(pen, "rgb(205 230 250 / 0.9)", 0.25)

  pen.begin_path()
  add_line(pen, [Vector(dish.left(), rim_y - 0.3), Vector(dish.right(), rim_y - 0.3)])
  stroke_with(pen, "rgb(210 235 255 / 0.22)", 0.5)

  for (inset, width) in [(4.0, 1.8), (6.6, 0.6)] {
    x = dish.left() + inset
    pen.begin_path()
    add_line(pen, [Vector(x, rim_y + 4.0), Vector(x, table_y - 10.0)])
    stroke_with(pen, "rgb(255 255 255 / 0.12)", width)
  }
}

// Traces the glass as it would look if it were sawn through.
fn trace_glass(pen: Pen, dish: Dish) {
  (left, right, lip) = (dish.left(), dish.right(), glass_thickness / 2.0)
  pen.begin_path()
  pen.arc(left - lip, rim_y, lip, pi, 0)
  pen.arc_to(left, floor_y, right, floor_y, corner_radius - lip)
  pen.arc_to(right, floor_y, right, rim_y, corner_radius - lip)
  pen.arc(right + lip, rim_y, lip, pi, 0)
  pen.arc_to(right + glass_thickness, table_y, left, table_y, 1.5)
  pen.arc_to(left - glass_thickness, table_y, left - glass_thickness, rim_y, 1.5)
  pen.close_path()
}
