// Draws the player's hand, in a yellow washing-up glove. Each pose is drawn around the origin,
// which is the middle of the part that touches the paste.
import browser
import ../physics/vector { Vector }
import ./pen { Pen, add_line, draw_at, stroke_with }

const rubber = "#ffcb3d"
const shaded_rubber = "#eeab22"
const seam = "#8a5410"
const cuff = "#ff8a6b"
const shaded_cuff = "#e8654c"

// A glove is made of rounded rods.
data Rod { from: Vector, to: Vector, width: F64 }

fn rod(x1: F64, y1: F64, x2: F64, y2: F64, width: F64) -> Rod {
  Rod { from: Vector(x1, y1), to: Vector(x2, y2), width }
}

pub fn draw_pointing(pen: Pen) {
  fingers = [
    rod(11, -20, 11.6, -15.6, 3.8),
    rod(8, -19, 8.3, -14.2, 4.2),
    rod(4.7, -19, 4.7, -13.2, 4.4),
    rod(0, -23, -5.6, -16.5, 4.6),
    rod(0.6, -20, 0, 0, 6),
  ]
  draw_glove(pen, fingers, rod(2.6, -22, 8, -22, 10))
}

pub fn draw_fist(pen: Pen) {
  fingers = [
    rod(5.6, -3, 5.4, 3, 3.8),
    rod(2, -3, 2, 4.7, 4.2),
    rod(-1.8, -3, -1.8, 4.9, 4.2),
    rod(-5.4, -3, -5.2, 3.4, 4.2),
    rod(-6, -6, -8.4, -0.8, 4.2),
  ]
  draw_glove(pen, fingers, rod(-2.6, -4.6, 2.6, -4.6, 10))
}

pub fn draw_open(pen: Pen) {
  fingers = [
    rod(6, 0, 12.5, 10.5, 4.4),
    rod(2.6, 0, 5.8, 15.5, 4.9),
    rod(-1.2, 0, -1.2, 17.5, 5),
    rod(-5, 0, -8, 15.5, 4.9),
    rod(-6, -6, -15.5, 1.5, 5.2),
  ]
  draw_at(pen, Vector {}, 0.9, () => draw_glove(pen, fingers, rod(-0.6, -3.5, 0.6, -3.5, 17)))
}

fn draw_glove(pen: Pen, fingers: [Rod], back: Rod) {
  Vector { x, y } = (back.from + back.to) / 2.0 - Vector(0.0, back.width / 2.0)
  draw_rod(pen, back, seam, back.width + 0.5, Vector {})
  for finger in fingers { draw_outlined(pen, finger, rubber, shaded_rubber) }

  // The back of the hand covers the fingers' roots, so that they seem to grow out of it.
  draw_rod(pen, back, rubber, back.width, Vector {})
  draw_outlined(pen, rod(x - 3.8, y - 1.0, x + 3.8, y - 1.0, 4), cuff, shaded_cuff)
  draw_outlined(pen, rod(x - 5.2, y - 3.6, x + 5.2, y - 3.6, 3.2), cuff, shaded_cuff)
}

fn draw_outlined(pen: Pen, part: Rod, color: Str, shade: Str) {
  draw_rod(pen, part, seam, part.width + 0.5, Vector {})
  draw_rod(pen, part, shade, part.width, Vector {})
  draw_rod(pen, part, color, part.width - 1.1, Vector(-0.35, -0.35))
}

fn draw_rod(pen: Pen, part: Rod, color: Str, width: F64, shift: Vector) {
  pen.begin_path()
  add_line(pen, [part.from + shift, part.to + shift])
  stroke_with(pen, color, width)
}
