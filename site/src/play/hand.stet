// The player's hand. It heads for the pointer, but has only so much strength, so paste can stop it.
import ../physics/body { Body }
import ../physics/dish { Dish }
import ../physics/grain { tick_seconds, ticks_per_second }
import ../physics/paste { full_pool_y }
import ../physics/vector { Vector }
import ./trail { Trail }

// `strength` is the greatest impulse that the arm gives in one tick.
pub table Pose | radius: F64 | mass: F64 | strength: F64 {
  finger       | 3.0         | 60.0      | 1350.0
  fist         | 7.0         | 220.0     | 2200.0
  ladle        | 9.0         | 200.0     | 4200.0
  palm         | 10.0        | 400.0     | 9000.0
}

// This is slow enough that the paste flows round a hand.
const gentle_speed = 14.0
const full_effort_speed = 55.0
const top_speed = 240.0

// The starting mix is sure to jam at the first of these speeds, and the driest slides at the
// second.
pub const quick_speed = 35.0
const catching_up_speed = 12.0

// A hand stops this far from the glass, or it would go on pinching a film of paste there.
const glass_clearance = 2.0

// A hand that has touched no paste for this long is out of it.
const ticks_to_come_free = 24

// A punch starts this far above the paste, and drives on for this long whatever the pointer does.
const punch_height = 22.0
const punch_speed = 210.0
const punch_ticks = 20

// A ladle that has held paste above the pool for this long tips while the pointer is still, at this
// rate in radians.
const ticks_before_pouring = 50
const tilt_per_tick = 0.008
const most_tilt = 2.2

// An open palm stays this far above the pool, and rolls its hardest at this pace of the pointer.
const palm_height = 18.0
const lifting_speed = 45.0
const rolling_pace = 35.0

// Even the briefest click lasts this long, so that it does something.
const least_ticks = 40

pub type Hand {
  pub readonly pose: Pose,
  pub body: Body,

  // Where the pointer is, and how fast it has lately been moving by the clock.
  pub readonly aim: Vector,
  pub readonly pace: F64 = 0.0,

  pub readonly tilt: F64 = 0.0,

  // Where the hand is heading. That's the aim, except that in slow motion it may trail behind.
  goal: Vector,

  lowest_y: F64 = F64.infinity(),
  trail: Trail = Trail(),
  age: Int = 0,
  ticks_poised: Int = 0,
  ticks_clear: Int = ticks_to_come_free,
  is_held: Bool = true,
}

pub fn Hand.new(pose: Pose, aim: Vector, dish: Dish) -> Hand {
  position = dish.nearest_place_inside(aim, pose.radius + glass_clearance)
  Hand { pose, aim, goal: aim, body: Body { position, radius: pose.radius, mass: pose.mass } }
}

// A fist that's already on its way down to paste whose top is at `surface_y`.
pub fn Hand.punching(aim: Vector, surface_y: F64, dish: Dish) -> Hand {
  var hand = Hand(:fist, Vector(aim.x, surface_y - punch_height), dish)
  hand.aim = aim
  hand.goal = aim
  hand.body.velocity = Vector(0.0, punch_speed)
  hand
}

// A hand that has closed around the paste under `surface_y`. It opens once it has lifted that
// clear.
pub fn Hand.grabbing(aim: Vector, surface_y: F64, dish: Dish) -> Hand {
  var hand = Hand(:palm, Vector(aim.x, surface_y + Pose.palm.radius - 1.0), dish)
  hand.aim = aim
  hand.goal = aim
  hand.body.shape = :ring

  // The surface may be the bottom of a hole, which will soon fill in.
  hand.lowest_y = min(surface_y, full_pool_y) - palm_height
  hand
}

pub fn Hand.release(edit self) { @is_held = false }
pub fn Hand.is_settled(self) -> Bool { @age >= ticks_per_second }
pub fn Hand.is_gone(self) -> Bool { not @is_held and @age >= least_ticks }

fn Hand.is_trailing(self) -> Bool { not @goal.is_within(2.0, @aim) }

// Whether something keeps it from the pointer: paste, slow motion, or for a palm, having to stay
// above the pool.
pub fn Hand.is_held_back(self) -> Bool {
  is_in_paste = @age >= least_ticks and @ticks_clear < ticks_to_come_free
  (is_in_paste or @is_trailing() or @pose == :palm)
    and not @aim.is_within(@pose.radius + 3.0, @body.position)
}

// Takes one tick's push toward the pointer. `surface_y` is the top of the pool where the hand is.
pub fn Hand.steer(edit self, pointer: Vector, surface_y: F64, dish: Dish, slowdown: F64 = 1.0) {
  @follow(if @is_held { pointer } else { @aim }, slowdown)
  @age += 1
  is_raised = @is_raised(surface_y)
  @ticks_clear = if @body.contacts > 0 and not is_raised { 0 } else { @ticks_clear + 1 }
  if @pose == :ladle {
    @tip(is_raised and @body.contacts > 0 and not @is_trailing())
  }

  if @pose == :palm { @knead() }
  if @pose == :fist and @age <= punch_ticks {
    return @push_toward(Vector(0.0, punch_speed), top_speed)
  }

  target = dish.nearest_place_inside(
    Vector(@goal.x, min(@goal.y, @lowest_y)),
    @pose.radius + glass_clearance,
  )
  @push_toward((target - @body.position) * 18.0, @urgency())
}

// In slow motion, the pointer goes further in a tick than its speed would take it. Keeping up with
// that would make a gentle stroke quick, so the goal keeps up only with one that's quick already.
fn Hand.follow(edit self, aim: Vector, slowdown: F64) {
  stride = (aim - @aim).length() / slowdown
  speed = stride / tick_seconds
  @pace += (speed - @pace) * 0.1
  @aim = aim
  @trail.add(aim)

  reach = max(stride, catching_up_speed * tick_seconds)
  is_quick = min(speed, @pace) >= quick_speed
  gap = aim - @goal
  @goal = if is_quick or gap.length() <= reach { aim } else { @goal + gap.direction() * reach }
}

// Whether it's above the pool, so that any paste it touches is paste that it carries.
fn Hand.is_raised(self, surface_y: F64) -> Bool {
  @body.position.y + @pose.radius < surface_y - 1.0
}

fn Hand.tip(edit self, is_poised: Bool) {
  @ticks_poised = if is_poised { @ticks_poised + 1 } else { 0 }
  is_pouring = @ticks_poised > ticks_before_pouring and @trail.is_still()
  turn = if is_pouring { tilt_per_tick } else { -2.0 * tilt_per_tick }
  @tilt = (@tilt + turn).clamp(0.0, most_tilt)
  @body.shape = :bowl(Vector(0.0, -1.0).turned_by(-@tilt))
}

fn Hand.knead(edit self) {
  if @body.shape is :palm(vigor) {
    @body.shape = :palm(vigor + (min(1.0, @pace / rolling_pace) - vigor) * 0.08)
  } else if @body.position.y < @lowest_y + 4.0 {
    @body.shape = :palm(1.0)
  }
}

// The speed that the arm is trying for. When the pointer stops, a hand that's stuck behind it eases
// off, which lets the paste melt.
fn Hand.urgency(self) -> F64 {
  if @body.shape is :ring { return lifting_speed }
  if @ticks_clear >= ticks_to_come_free or @pose == :palm { return top_speed }
  (@pace * 1.3).clamp(gentle_speed, top_speed)
}

fn Hand.push_toward(edit self, velocity: Vector, urgency: F64) {
  effort = min(1.0, urgency / full_effort_speed)
  change = (velocity.limited_to(urgency) - @body.velocity) * 0.9
  @body.velocity += change.limited_to(effort * @pose.strength / @pose.mass)
}
