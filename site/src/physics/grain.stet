// One particle of the paste, and the clock that moves it.
import ./dish { Dish }
import ./vector { Vector }

// Grains find their neighbors and change their hardness once a tick. Forces need shorter steps.
pub const ticks_per_second = 120
pub const steps_per_tick = 4
pub const tick_seconds = 1.0 / F64(ticks_per_second)
pub const step_seconds = tick_seconds / F64(steps_per_tick)

pub const gravity = 170.0

// At this speed a step is still too short to carry a grain halfway through the glass.
const top_speed = 260.0

// A grain flattens this much against a surface, and there loses this share of its speed each step.
const film = 0.2
const stickiness = 0.4

// Every grain has a mass of 1, so an impulse is also a change of velocity.
pub data Grain { position: Vector, velocity: Vector = Vector {}, crowding: F64 = 0.0 }

pub fn Grain.move(edit self, dish: Dish) {
  @velocity = @velocity.limited_to(top_speed)
  @position += @velocity * step_seconds
  way_out = dish.nearest_free_place(@position) - @position
  if way_out != (Vector {}) { @stick(way_out.direction(), way_out.length() - film) }
  @velocity.y += gravity * step_seconds
}

fn Grain.stick(edit self, normal: Vector, depth: F64) {
  // The sides are slippery above the picture, so that no splash hangs there out of sight.
  if @position.y > 1.0 { @velocity *= 1.0 - stickiness }
  if depth <= 0.0 { return }
  @position += normal * depth
  @velocity -= normal * min(0.0, @velocity.dot(normal))
}
