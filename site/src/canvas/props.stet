// Draws the things that go in the paste, each around the origin.
import browser
import math { pi }
import ../physics/body { bowl_thickness }
import ../play/hand { Pose }
import ../physics/dye { Dye }
import ../physics/vector { Vector }
import ../play/marble { marble_radius }
import ./pen { Pen, add_line, draw_at, fill_disc, stroke_with }

pub fn draw_marble(pen: Pen, hue: Int, angle: F64) {
  glass = pen.create_radial_gradient(-0.8, -1, 0.2, 0, 0, marble_radius)
  glass.add_color_stop(0, "hsl({hue} 95% 78%)")
  glass.add_color_stop(0.6, "hsl({hue} 85% 54%)")
  glass.add_color_stop(1, "hsl({hue} 80% 32%)")
  pen.fill_style = glass
  fill_disc(pen, Vector {}, marble_radius)

  // The cat's eye turns with the marble, and the highlight doesn't.
  draw_at(pen, Vector {}, angle, () => {
    pen.fill_style = "rgb(255 246 214 / 0.8)"
    pen.begin_path()
    pen.move_to(-2.4, 0)
    pen.bezier_curve_to(-0.8, -2.4, 0.6, 0.6, 2.4, 0)
    pen.bezier_curve_to(0.8, 2.4, -0.6, -0.6, -2.4, 0)
    pen.fill()
  })

  pen.fill_style = "white"
  fill_disc(pen, Vector(-0.9, -1.4), 0.45)
}

pub fn draw_ladle(pen: Pen) {
  radius = Pose.ladle.radius
  pen.begin_path()
  pen.arc(0, 0, radius, pi, 0, true)
  pen.fill_style = "rgb(170 182 205 / 0.35)"
  pen.fill()
  pen.quadratic_curve_to(radius, -12, radius + 4.0, -20)
  stroke_with(pen, "#76819c", bowl_thickness + 0.2)
  stroke_with(pen, "#e3e9f5", bowl_thickness - 0.6)

  pen.begin_path()
  add_line(pen, [Vector(radius + 4.0, -20.0), Vector(radius + 10.5, -33.0)])
  stroke_with(pen, "#d9573f", 3.4)
  stroke_with(pen, "#ff8a6b", 2.4)
}

// A little bottle, upside down, with a drop hanging from it.
pub fn draw_dropper(pen: Pen, dye: Dye) {
  pen.fill_style = "rgb({dye.red * 100.0}% {dye.green * 100.0}% {dye.blue * 100.0}%)"
  pen.begin_path()
  pen.round_rect(-3.8, -20, 7.6, 11.5, 2.2)
  pen.move_to(0, -2.8)
  pen.arc(0, 0, 1.4, -0.5, pi + 0.5)
  pen.fill()

  pen.fill_style = "#f7f4e6"
  pen.begin_path()
  add_line(pen, [Vector(-2.0, -8.6), Vector(2.0, -8.6), Vector(0.4, -3.2), Vector(-0.4, -3.2)])
  pen.rect(-3.8, -16.2, 7.6, 3.6)
  pen.fill()
}
