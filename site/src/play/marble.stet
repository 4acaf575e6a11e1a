// A marble lands fast enough to jam the paste, and bounces. Then it lands too slowly, and drowns.
import ../physics/body { Body }
import ../physics/dish { Dish, rim_y }
import ../physics/grain { gravity, tick_seconds }
import ../physics/paste { Paste }
import ../physics/vector { Vector }

pub const marble_radius = 2.7
const mass = 130.0
const hues = [350, 205, 35, 280, 15, 235, 320]

// Every marble falls from at least this high, so that it hits hard enough to bounce.
const lowest_drop_y = 10.0

// The share of its speed that a marble gets back from solid paste.
const restitution = 0.6

// A marble that's no faster than this is only sinking, and has no bounce in it.
const sinking_speed = 25.0

pub type Marble {
  pub body: Body,
  pub readonly hue: Int,
  pub readonly angle: F64 = 0.0,
  pub readonly bounces: Int = 0,

  // This fades, so a marble that missed its bounce can't take it long afterward.
  fastest_fall: F64 = 0.0,
}
  claim 0 <= @bounces <= 1

pub fn drop_place(pointer: Vector, dish: Dish) -> Vector {
  dish.nearest_place_inside(Vector(pointer.x, min(pointer.y, lowest_drop_y)), marble_radius)
}

// Each number gives another color and another slight swerve, so marbles don't stack up in a tower.
pub fn Marble.new(pointer: Vector, dish: Dish, number: Int) -> Marble {
  velocity = Vector(3.0 * (F64(number) * 2.4).sin(), 0.0)
  body = Body { position: drop_place(pointer, dish), velocity, radius: marble_radius, mass }
  Marble { body, hue: hue_of(number) }
}

pub fn hue_of(number: Int) -> Int { hues[number.floor_mod(hues.size)] }

pub fn Marble.tick(edit self, paste: Paste) {
  // A marble is thrown at most once, and only off solid paste. At all other times it just falls.
  claim @bounces >= old @bounces
  claim if @bounces > old @bounces { paste.is_solid_near(@body.position, marble_radius + 3.0) }
  claim if @bounces == old @bounces {
    identical(@body.velocity.y, old @body.velocity.y + gravity * tick_seconds)
  }

  // What counts as a bounce really sends it upward, and comes before it drowns.
  claim if @bounces > old @bounces { @body.velocity.y <= -15.0 and not @is_drowned(paste) }

  @body.velocity.y += gravity * tick_seconds
  @angle += (@body.velocity.x / marble_radius + @body.velocity.y * 0.05) * tick_seconds
  @fastest_fall = max(@fastest_fall * 0.99, @body.velocity.y)

  // The grains are too coarse to spring back by themselves, so a marble that they stop is thrown.
  is_stopped = @body.contacts > 0 and @body.velocity.y < @fastest_fall * 0.4
  if @bounces == 0
      and is_stopped
      and @fastest_fall > sinking_speed
      and paste.is_solid_near(@body.position, marble_radius + 3.0)
      and not @is_drowned(paste) {
    @body.velocity.y = -@fastest_fall * restitution
    @bounces += 1
  }
}

// Another marble may be lying on this one, so any paste between it and the rim counts as cover.
pub fn Marble.is_drowned(self, paste: Paste) -> Bool {
  top = @body.position - Vector(0.0, marble_radius)
  cover = paste.grains.count(
    grain => (grain.position.x - top.x).abs() < 2.0 and rim_y < grain.position.y < top.y
  )
  @body.contacts > 0 and cover >= 11
}
