// A place or a velocity, seen from the side of the tray. The unit of length is a grain's width, and
// y points down, as on a canvas.
pub data Vector { x: F64 = 0.0, y: F64 = 0.0 }
pub Vector is vector

pub fn Vector.new(x: F64, y: F64) -> Vector { Vector { x, y } }
pub fn Vector.at_angle(angle: F64) -> Vector { Vector(angle.cos(), angle.sin()) }

pub fn Vector.dot(self, other: Vector) -> F64 { @x * other.x + @y * other.y }
pub fn Vector.cross(self, other: Vector) -> F64 { @x * other.y - @y * other.x }
pub fn Vector.length(self) -> F64 { @dot(self).sqrt() }

// The vector after a quarter turn, which is clockwise on the screen.
pub fn Vector.perpendicular(self) -> Vector { Vector(-@y, @x) }

pub fn Vector.turned_by(self, angle: F64) -> Vector {
  self * angle.cos() + @perpendicular() * angle.sin()
}

pub fn Vector.is_within(self, distance: F64, of: Vector) -> Bool {
  (self - of).dot(self - of) < distance * distance
}

// A vector of length 1. Zero has no direction, so it's given "up", which is always a way out.
pub fn Vector.direction(self) -> Vector {
  length = @length()
  if length > 1e-9 { self * (1.0 / length) } else { Vector(0.0, -1.0) }
}

pub fn Vector.limited_to(self, most: F64) -> Vector {
  if @dot(self) > most * most { @direction() * most } else { self }
}
