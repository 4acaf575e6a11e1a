// The player's hand. It heads for the pointer, but has only so much strength, so paste can stop it.
import ../physics/body { Body }
import ../physics/dish { Dish }
import ../physics/grain { tick_seconds }
import ../physics/vector { Vector }

// `strength` is the greatest impulse that the arm gives in one tick.
pub table Pose | radius: F64 | mass: F64 | strength: F64 {
  finger       | 3.0         | 60.0      | 1400.0
}

// This is slow enough that the paste flows round a hand.
const gentle_speed = 14.0
const full_effort_speed = 55.0
const top_speed = 240.0

// A hand stops this far from the glass, or it would go on pinching a film of paste there.
const glass_clearance = 2.0

// A hand reaches in from the front, so the paste meets it a little at a time.
const ticks_to_enter = 20

// A hand that has touched no paste for this long is out of it.
const ticks_to_come_free = 24

pub type Hand {
  pub readonly pose: Pose,
  pub body: Body,

  // Where the pointer is, and how fast it has lately been moving.
  pub readonly aim: Vector,
  pub readonly pace: F64 = 0.0,

  age: Int = 0,
  ticks_clear: Int = 0,
}

pub fn Hand.new(pose: Pose, aim: Vector, dish: Dish) -> Hand {
  position = dish.nearest_place_inside(aim, pose.radius + glass_clearance)
  Hand {
    pose,
    aim,
    body: Body { position, radius: 0.0, mass: pose.mass },
    ticks_clear: ticks_to_come_free,
  }
}

// Takes one tick's push toward the pointer.
pub fn Hand.steer(edit self, aim: Vector, dish: Dish) {
  @pace += ((aim - @aim).length() / tick_seconds - @pace) * 0.1
  @aim = aim
  @age += 1
  @ticks_clear = if @body.contacts > 0 { 0 } else { @ticks_clear + 1 }
  @body.radius = @pose.radius * min(1.0, F64(@age) / F64(ticks_to_enter))

  target = dish.nearest_place_inside(aim, @pose.radius + glass_clearance)
  @push_toward(((target - @body.position) * 18.0).limited_to(@urgency()))
}

// The speed that the arm is trying for. When the pointer stops, a hand that's stuck behind it eases
// off, which lets the paste melt.
fn Hand.urgency(self) -> F64 {
  if @ticks_clear >= ticks_to_come_free { return top_speed }
  (@pace * 1.3).clamp(gentle_speed, top_speed)
}

fn Hand.push_toward(edit self, velocity: Vector) {
  effort = min(1.0, @urgency() / full_effort_speed)
  change = (velocity - @body.velocity) * 0.9
  @body.velocity += change.limited_to(effort * @pose.strength / @pose.mass)
}
