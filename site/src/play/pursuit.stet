// How a hand follows the pointer, on a fast device or a slow one.
import ../physics/grain { tick_seconds }
import ../physics/vector { Vector }

// A stroke this fast is sure to jam the starting mix.
pub const quick_speed = 35.0

// A hand that's catching up goes this slowly, so that even the driest paste slides round it.
const catching_up_speed = 12.0

pub type Pursuit {
  // Where the pointer is, and how fast it has lately been moving by the clock.
  pub readonly pointer: Vector,
  pub readonly pace: F64 = 0.0,

  // Where the hand is heading. That's the pointer, except that in slow motion it may lag behind.
  pub readonly goal: Vector,
}

pub fn Pursuit.new(pointer: Vector) -> Pursuit { Pursuit { pointer, goal: pointer } }

pub fn Pursuit.is_lagging(self) -> Bool { not @goal.is_within(2.0, @pointer) }

// In slow motion, the pointer goes further in a tick than its speed would take it. Keeping up with
// that would make a gentle stroke quick, so the goal keeps up only with one that's quick already.
pub fn Pursuit.follow(edit self, pointer: Vector, slowdown: F64) {
  stride = (pointer - @pointer).length() / slowdown
  speed = stride / tick_seconds
  @pace += (speed - @pace) * 0.1
  @pointer = pointer

  reach = max(stride, catching_up_speed * tick_seconds)
  is_quick = min(speed, @pace) >= quick_speed
  gap = pointer - @goal
  @goal = if is_quick or gap.length() <= reach { pointer } else { @goal + gap.direction() * reach }
}
