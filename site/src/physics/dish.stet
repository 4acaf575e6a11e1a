// The things that never move: a glass dish, the table under it, and the edges of the picture.
import ./vector { Vector }

pub const grain_radius = 0.5

pub const scene_height = 84.0
pub const table_y = 76.0
pub const rim_y = 38.0

// Grains on opposite sides of glass this thick are too far apart to cling to each other.
pub const glass_thickness = 1.6
pub const floor_y = table_y - glass_thickness

// This is measured along the middle of the glass.
pub const corner_radius = 7.0

// The bare table on each side, where splashes land.
const margin = 11.0

// `inner_width` is how many grains fit from wall to wall. The small dish suits an upright phone.
pub table Dish | inner_width: Int {
  small        | 60
  large        | 125
}

pub fn Dish.scene_width(self) -> F64 { F64(@inner_width) + 2.0 * margin }
pub fn Dish.middle(self) -> F64 { @scene_width() / 2.0 }
pub fn Dish.left(self) -> F64 { margin }
pub fn Dish.right(self) -> F64 { @scene_width() - margin }

// There are three ways to ask which side of the glass a place is on. They agree on the pool and on
// the open table, and differ on whether these two places count as being in the dish:
//
//                              In a wall's inner half   Below the dish
//   side_of and is_spilled     yes                      no
//   is_between_wall_middles    yes                      yes
//   is_between_wall_faces      no                       yes
//
// Use the first, which follows the dish's real shape, unless your reason is one of those below.

// `inside` takes in the air above the dish. Everywhere else is to its left or its right.
pub type Side = left | inside | right

pub fn Dish.side_of(self, point: Vector) -> Side {
  if not @is_spilled(point) { :inside } else if point.x < @middle() { :left } else { :right }
}

// Whether paste at this point would be neither in the dish nor above it.
pub fn Dish.is_spilled(self, point: Vector) -> Bool {
  not (@is_between_wall_middles(point.x) and (point.y < rim_y or @is_inside_glass(point)))
}

// Water and Sponge go by this, since they work at any height, and only the side walls stop them.
pub fn Dish.is_between_wall_middles(self, x: F64) -> Bool { (x - @middle()).abs() < @half_width() }

// Wipe up goes by this, since it also gathers grains that sit on the rim and aren't yet spilled.
pub fn Dish.is_between_wall_faces(self, x: F64) -> Bool { @left() < x < @right() }

// The nearest place to `point` where a grain is clear of the glass and the table, and within the
// sides of the picture.
pub fn Dish.nearest_free_place(self, point: Vector) -> Vector {
  glass = @nearest_glass(point)
  clearance = grain_radius + glass_thickness / 2.0
  clear = if point.is_within(clearance, glass) {
    glass + (point - glass).direction() * clearance
  } else {
    point
  }

  x = max(grain_radius, min(clear.x, @scene_width() - grain_radius))
  Vector(x, min(clear.y, table_y - grain_radius))
}

// The nearest place to `point` where a disc of this radius is wholly in the dish or above it.
pub fn Dish.nearest_place_inside(self, point: Vector, radius: F64) -> Vector {
  x = max(@left() + radius, min(point.x, @right() - radius))
  boxed = Vector(x, min(point.y, floor_y - radius))
  core = @nearest_core(boxed)
  core + (boxed - core).limited_to(max(0.0, corner_radius - glass_thickness / 2.0 - radius))
}

fn Dish.half_width(self) -> F64 { (F64(@inner_width) + glass_thickness) / 2.0 }

// The glass is all the points that lie `corner_radius` from a box with square corners, the core.
fn Dish.nearest_core(self, point: Vector) -> Vector {
  reach = @half_width() - corner_radius
  x = max(@middle() - reach, min(point.x, @middle() + reach))
  Vector(x, min(point.y, table_y - glass_thickness / 2.0 - corner_radius))
}

fn Dish.is_inside_glass(self, point: Vector) -> Bool {
  point.is_within(corner_radius, @nearest_core(point))
}

fn Dish.nearest_glass(self, point: Vector) -> Vector {
  // From outside the corners are square, since spilled paste would wedge itself under round ones.
  if point.y < rim_y or not @is_inside_glass(point) {
    return Vector(@middle() + @half_width().copysign(point.x - @middle()), max(point.y, rim_y))
  }

  core = @nearest_core(point)
  core + (point - core).direction() * corner_radius
}
