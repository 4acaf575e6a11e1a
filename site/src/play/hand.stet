// The player's hand. It heads for the pointer, but has only so much strength, so paste can stop it.
import ../physics/body { Body }
import ../physics/dish { Dish }
import ../physics/grain { ticks_per_second }
import ../physics/vector { Vector }
import ./ladle { Ladle }
import ./palm { Palm, lifting_speed }
import ./pursuit { Pursuit }

// `strength` is the greatest impulse that the arm gives in one tick.
pub table Pose | radius: F64 | mass: F64 | strength: F64 {
  finger       | 3.0         | 60.0      | 1350.0
  fist         | 7.0         | 220.0     | 2200.0
  ladle        | 9.0         | 200.0     | 4200.0
  palm         | 10.0        | 400.0     | 9000.0
}

// A pose, with whatever only that pose has to remember.
type Grip = finger | fist | ladle(Ladle) | palm(Palm)

table pose_of(grip: Grip) -> Pose {
  :finger   => :finger
  :fist     => :fist
  :ladle(_) => :ladle
  :palm(_)  => :palm
}

// Solid paste this near a hand counts as paste that it has jammed.
pub const jamming_reach = 12.0

// This is slow enough that the paste flows round a hand.
const gentle_speed = 14.0
const full_effort_speed = 55.0
const top_speed = 240.0

// A hand stops this far from the glass, or it would go on pinching a film of paste there.
const glass_clearance = 2.0

// A hand that has touched no paste for this long is out of it.
const ticks_to_come_free = 24

// A punch starts this far above the paste, and drives on for this long whatever the pointer does.
const punch_height = 22.0
const punch_velocity = Vector { x: 0.0, y: 210.0 }
const punch_ticks = 20

// Even the briefest click lasts this long, so that it does something.
const least_ticks = 40

pub type Hand {
  grip: Grip,
  pub body: Body,
  pub readonly pursuit: Pursuit,
  age: Int = 0,
  ticks_clear: Int = ticks_to_come_free,
  is_held: Bool = true,
}

pub fn Hand.pointing(pointer: Vector, dish: Dish) -> Hand {
  Hand { grip: :finger, body: Pose.finger.body_near(pointer, dish), pursuit: Pursuit(pointer) }
}

// A fist that's already on its way down to paste whose top is at `surface_y`.
pub fn Hand.punching(pointer: Vector, surface_y: F64, dish: Dish) -> Hand {
  start = Vector(pointer.x, surface_y - punch_height)
  body = Body { ..Pose.fist.body_near(start, dish), velocity: punch_velocity }
  Hand { grip: :fist, body, pursuit: Pursuit(pointer) }
}

pub fn Hand.scooping(pointer: Vector, dish: Dish) -> Hand {
  body = Pose.ladle.body_near(pointer, dish)
  Hand { grip: :ladle(Ladle()), body, pursuit: Pursuit(pointer) }
}

// A hand that has closed around the paste under `surface_y`.
pub fn Hand.grabbing(pointer: Vector, surface_y: F64, dish: Dish) -> Hand {
  start = Vector(pointer.x, surface_y + Pose.palm.radius - 1.0)
  body = Body { ..Pose.palm.body_near(start, dish), shape: :ring }
  Hand { grip: :palm(Palm(surface_y)), body, pursuit: Pursuit(pointer) }
}

fn Pose.body_near(self, place: Vector, dish: Dish) -> Body {
  Body { position: @clear_of_glass(place, dish), radius: @radius, mass: @mass }
}

fn Pose.clear_of_glass(self, place: Vector, dish: Dish) -> Vector {
  dish.nearest_place_inside(place, @radius + glass_clearance)
}

pub fn Hand.pose(self) -> Pose { pose_of(@grip) }

pub fn Hand.tilt(self) -> F64 {
  if @grip is :ladle(ladle) { ladle.tilt } else { 0.0 }
}

pub fn Hand.release(edit self) { @is_held = false }
pub fn Hand.is_settled(self) -> Bool { @age >= ticks_per_second }
pub fn Hand.is_gone(self) -> Bool { not @is_held and @age >= least_ticks }

// Whether something keeps it from the pointer: paste, slow motion, or for a palm, having to stay
// above the pool.
pub fn Hand.is_held_back(self) -> Bool {
  is_in_paste = @age >= least_ticks and @ticks_clear < ticks_to_come_free
  (is_in_paste or @pursuit.is_lagging() or @pose() == :palm)
    and not @pursuit.pointer.is_within(@body.radius + 3.0, @body.position)
}

// Takes one tick's push toward the pointer. `surface_y` is the top of the pool where the hand is.
pub fn Hand.steer(edit self, pointer: Vector, surface_y: F64, dish: Dish, slowdown: F64 = 1.0) {
  @pursuit.follow(if @is_held { pointer } else { @pursuit.pointer }, slowdown)
  @age += 1

  // Any paste that a hand touches above the pool is paste that it carries.
  is_raised = @body.position.y + @body.radius < surface_y - 1.0
  @ticks_clear = if @body.contacts > 0 and not is_raised { 0 } else { @ticks_clear + 1 }

  match edit @grip {
    :fist if @age <= punch_ticks => @push_toward(punch_velocity, top_speed)
    :finger | :fist => @head_for(@pursuit.goal, @urgency(), dish)
    :ladle(ladle) => {
      is_poised = is_raised and @body.contacts > 0 and not @pursuit.is_lagging()
      ladle.tip(edit @body, @pursuit.pointer, is_poised)
      @head_for(@pursuit.goal, @urgency(), dish)
    }
    :palm(palm) => {
      palm.knead(edit @body, @pursuit.pace)
      urgency = if @body.shape is :ring { lifting_speed } else { top_speed }
      @head_for(palm.clear_of_pool(@pursuit.goal), urgency, dish)
    }
  }
}

// The speed that the arm is trying for. When the pointer stops, a hand that's stuck behind it eases
// off, which lets the paste melt.
fn Hand.urgency(self) -> F64 {
  if @ticks_clear >= ticks_to_come_free { return top_speed }
  (@pursuit.pace * 1.3).clamp(gentle_speed, top_speed)
}

fn Hand.head_for(edit self, goal: Vector, urgency: F64, dish: Dish) {
  @push_toward((@pose().clear_of_glass(goal, dish) - @body.position) * 18.0, urgency)
}

fn Hand.push_toward(edit self, velocity: Vector, urgency: F64) {
  effort = min(1.0, urgency / full_effort_speed)
  change = (velocity.limited_to(urgency) - @body.velocity) * 0.9
  @body.velocity += change.limited_to(effort * @pose().strength / @body.mass)
}
