// Shorthand for the canvas calls that every drawing makes.
import browser
import math { tau }
import ../physics/vector { Vector }

pub type Pen = CanvasRenderingContext2D

pub fn add_disc(pen: Pen, center: Vector, radius: F64) {
  pen.move_to(center.x + radius, center.y)
  pen.arc(center.x, center.y, radius, 0, tau)
}

pub fn fill_disc(pen: Pen, center: Vector, radius: F64) {
  pen.begin_path()
  add_disc(pen, center, radius)
  pen.fill()
}

pub fn stroke_with(pen: Pen, color: Str, width: F64) {
  pen.stroke_style = color
  pen.line_width = width
  pen.stroke()
}

pub fn add_line(pen: Pen, points: [Vector]) {
  for i, point in points {
    if i == 0 { pen.move_to(point.x, point.y) } else { pen.line_to(point.x, point.y) }
  }
}

// A gradient from one height to another, through evenly spaced colors.
pub fn downward_fade(pen: Pen, top: F64, bottom: F64, colors: [Str]) -> CanvasGradient {
  fade = pen.create_linear_gradient(0, top, 0, bottom)
  for i, color in colors { fade.add_color_stop(F64(i) / F64(colors.size - 1), color) }
  fade
}

// Runs `draw` with the origin moved to a place, and turned by an angle.
pub fn draw_at(pen: Pen, place: Vector, angle: F64, draw: fn()) {
  pen.save()
  pen.translate(place.x, place.y)
  pen.rotate(angle)
  draw()
  pen.restore()
}
