// What an open palm does to the paste on it. It only ever pushes, so a ball is firm because it's
// under real stress, like any other patch.
import ./vector { Vector }

// The share of its slip that a grain loses in each step, on a still palm and on a busy one.
const still_grip = 0.07
const busy_grip = 0.1

// At full vigor, a ball turns this many radians a second.
const spin = 5.0

// A ball is pressed harder from above and below than from the sides, and turns under that press.
const sideways_press = 0.15
const upright_press = 2.2

// The press falls mostly on the ball's rim, so that the stress goes right through it.
const rim_radius = 9.0

// The impulse on a grain that's `offset` from the palm's middle, and sliding over it at `slip`.
// `vigor` runs from 0, for a palm that's still, to 1.
pub fn impulse(offset: Vector, slip: Vector, vigor: F64) -> Vector {
  turning = offset.perpendicular() * (spin * vigor)
  outerness = min(1.0, offset.dot(offset) / (rim_radius * rim_radius))
  press = Vector(offset.x * sideways_press, offset.y * upright_press) * vigor * outerness
  (turning - slip) * (still_grip + (busy_grip - still_grip) * vigor) - press
}
