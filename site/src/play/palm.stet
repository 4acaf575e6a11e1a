// A palm starts as a ring that's closed around a handful. It lifts that clear of the pool, and then
// opens to roll it.
import ../physics/body { Body }
import ../physics/paste { full_pool_y }
import ../physics/vector { Vector }

// It's no faster than this until it has opened.
pub const lifting_speed = 45.0

// It stays this far above the pool.
const pool_clearance = 18.0

// It rolls its hardest at this pace of the pointer.
const rolling_pace = 35.0

pub type Palm { lowest_y: F64 }

// The surface may be the bottom of a hole, which will soon fill in.
pub fn Palm.new(surface_y: F64) -> Palm {
  Palm { lowest_y: min(surface_y, full_pool_y) - pool_clearance }
}

pub fn Palm.clear_of_pool(self, place: Vector) -> Vector {
  Vector(place.x, min(place.y, @lowest_y))
}

// Opens the hand once it's high enough. From then on, its vigor follows the pointer's pace.
pub fn Palm.knead(self, edit body: Body, pace: F64) {
  if body.shape is :palm(vigor) {
    body.shape = :palm(vigor + (min(1.0, pace / rolling_pace) - vigor) * 0.08)
  } else if body.position.y < @lowest_y + 4.0 {
    body.shape = :palm(1.0)
  }
}
