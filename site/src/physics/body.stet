// Something solid in the paste. It pushes the grains, and they push back just as hard.
import ./dish { Dish, grain_radius }
import ./grain { Grain, step_seconds }
import ./kneading
import ./vector { Vector }

// Paste clings to a body from this far off, and loses this share of its slip in each step.
const cling_distance = 0.5
const cling = 0.12

// A hand reaches in from the front, so it starts with grains inside it. Each is eased out at a
// speed that goes by its depth, and is never enough to jam the paste.
const easing_rate = 60.0
const top_easing_speed = 4.5

pub const bowl_thickness = 1.6

// A bowl is half a circle, whose open side faces along `mouth`, and a ring is a whole one. A palm
// lies flat behind the paste, so it has no edge to bump into.
pub type Shape = disc | bowl(mouth: Vector) | ring | palm(vigor: F64)

pub data Body {
  shape: Shape = :disc,
  position: Vector,
  velocity: Vector = Vector {},
  radius: F64,
  mass: F64,

  // How many grains it touched in the last step.
  contacts: Int = 0,
}

// The way out from the body's surface to a point, and how far that is, which is negative inside it.
fn Body.clearance(self, point: Vector) -> (Vector, F64) {
  offset = point - @position
  nearest = match @shape {
    :disc => return (offset.direction(), offset.length() - @radius)
    :palm(_) => return (offset.direction(), F64.infinity())
    :bowl(mouth) if offset.dot(mouth) > 0.0 =>
      mouth.perpendicular() * @radius.copysign(mouth.cross(offset))
    :bowl(_) | :ring => offset.direction() * @radius
  }

  ((offset - nearest).direction(), (offset - nearest).length() - bowl_thickness / 2.0)
}

pub fn Body.touch(edit self, edit grains: [Grain]) {
  @contacts = 0
  for edit grain in grains {
    if not grain.position.is_within(@radius + 2.0, @position) { continue }
    impulse = @impulse_on_grain(grain) else continue
    @contacts += 1
    grain.velocity += impulse
    @velocity -= impulse / @mass
  }
}

fn Body.impulse_on_grain(self, grain: Grain) -> Vector? {
  slip = grain.velocity - @velocity
  if @shape is :palm(vigor) {
    return kneading.impulse(grain.position - @position, slip, vigor)
  }

  (normal, distance) = @clearance(grain.position)
  gap = distance - grain_radius
  if gap > cling_distance { return none }

  drag = slip * -cling
  least_speed = if gap > 0.0 {
    -gap / step_seconds
  } else {
    min(-gap * easing_rate, top_easing_speed)
  }

  drag + normal * max(0.0, least_speed - (slip + drag).dot(normal))
}

pub fn Body.move(edit self, dish: Dish) {
  wanted = @position + @velocity * step_seconds
  allowed = dish.nearest_place_inside(wanted, @radius)
  @velocity += (allowed - wanted) / step_seconds
  @position = allowed
}

// Keeps bodies from passing through each other. All but the first are taken to be discs.
pub fn collide(edit bodies: [Body]) {
  for second in 1..bodies.size {
    for first in 0..second {
      impulse = bodies[first].impulse_on_disc(bodies[second])
      bodies[first].velocity -= impulse / bodies[first].mass
      bodies[second].velocity += impulse / bodies[second].mass
    }
  }
}

fn Body.impulse_on_disc(self, disc: Body) -> Vector {
  (normal, distance) = @clearance(disc.position)
  overlap = disc.radius - distance
  if overlap <= 0.0 { return Vector {} }
  shortfall = min(overlap, 0.3) * easing_rate - (disc.velocity - @velocity).dot(normal)
  normal * (max(0.0, shortfall) / (1.0 / @mass + 1.0 / disc.mass))
}
