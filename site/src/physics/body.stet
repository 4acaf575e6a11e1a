// Something solid in the paste. It pushes the grains, and they push back just as hard.
import ./dish { Dish, grain_radius }
import ./grain { Grain, step_seconds }
import ./vector { Vector }

// Paste clings to a body from this far off, and loses this share of its slip in each step.
const cling_distance = 0.5
const cling = 0.12

// A grain that's inside a body is eased out at this speed for each unit of its depth.
const easing_rate = 60.0

// A hand reaches in from the front, and so starts with paste inside it, which this doesn't jam.
const top_easing_speed = 4.5

pub data Body {
  position: Vector,
  velocity: Vector = Vector {},
  radius: F64,
  mass: F64,

  // How many grains it touched in the last step.
  contacts: Int = 0,
}

pub fn Body.touch(edit self, edit grains: [Grain]) {
  @contacts = 0
  for edit grain in grains {
    if not grain.position.is_within(@radius + grain_radius + cling_distance, @position) { continue }
    offset = grain.position - @position
    normal = offset.direction()
    gap = offset.length() - @radius - grain_radius
    slip = grain.velocity - @velocity
    least_speed = if gap > 0.0 {
      -gap / step_seconds
    } else {
      min(-gap * easing_rate, top_easing_speed)
    }

    drag = slip * -cling
    impulse = drag + normal * max(0.0, least_speed - (slip + drag).dot(normal))
    @contacts += 1
    grain.velocity += impulse
    @velocity -= impulse / @mass
  }
}

pub fn Body.move(edit self, dish: Dish) {
  wanted = @position + @velocity * step_seconds
  allowed = dish.nearest_place_inside(wanted, @radius)
  @velocity += (allowed - wanted) / step_seconds
  @position = allowed
}

// Keeps bodies from passing through each other.
pub fn collide(edit bodies: [Body]) {
  for second in 1..bodies.size {
    for first in 0..second {
      impulse = bodies[first].impulse_on(bodies[second])
      bodies[first].velocity -= impulse / bodies[first].mass
      bodies[second].velocity += impulse / bodies[second].mass
    }
  }
}

fn Body.impulse_on(self, disc: Body) -> Vector {
  offset = disc.position - @position
  overlap = @radius + disc.radius - offset.length()
  if overlap <= 0.0 { return Vector {} }
  parting_speed = (disc.velocity - @velocity).dot(offset.direction())
  shortfall = max(0.0, min(overlap, 0.3) * easing_rate - parting_speed)
  offset.direction() * (shortfall / (1.0 / @mass + 1.0 / disc.mass))
}
