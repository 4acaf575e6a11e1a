// Draws the things that go in the paste, each around the origin.
import browser
import ../physics/vector { Vector }
import ../play/marble { marble_radius }
import ./pen { Pen, draw_at, fill_disc }

pub fn draw_marble(pen: Pen, hue: Int, angle: F64) {
  glass = pen.create_radial_gradient(-0.8, -1, 0.2, 0, 0, marble_radius)
  glass.add_color_stop(0, "hsl({hue} 95% 78%)")
  glass.add_color_stop(0.6, "hsl({hue} 85% 54%)")
  glass.add_color_stop(1, "hsl({hue} 80% 32%)")
  pen.fill_style = glass
  fill_disc(pen, Vector {}, marble_radius)

  // The cat's eye turns with the marble, and the highlight doesn't.
  draw_at(pen, Vector {}, angle, () => {
    pen.fill_style = "rgb(255 246 214 / 0.8)"
    pen.begin_path()
    pen.move_to(-2.4, 0)
    pen.bezier_curve_to(-0.8, -2.4, 0.6, 0.6, 2.4, 0)
    pen.bezier_curve_to(0.8, 2.4, -0.6, -0.6, -2.4, 0)
    pen.fill()
  })

  pen.fill_style = "white"
  fill_disc(pen, Vector(-0.9, -1.4), 0.45)
}
