// The middle is at x = 41 in the small dish, and 73.5 in the large. In both, the surface is near
// y = 51 and the floor is at y = 74.4.
import ../physics/dish { Dish }
import ../physics/hardness
import ../physics/paste { mixed, streaked }
import ../physics/vector { Vector }
import ../physics/wetness { Wetness, starting_mix }
import ./tray { Tool, Tray }

// Someone at a dish that has had a moment to settle.
pub data Player { tray: Tray }

pub fn Player.new(dish: Dish = :small, mix: Wetness = starting_mix) -> Player {
  var player = Player { tray: Tray(mixed(dish, mix)) }
  player.wait(0.5)
  player
}

// A calm dish, with one wetness in this percentage of its grains from the left.
pub fn Player.with_streak(dish: Dish, percent: Int, left: Wetness, rest: Wetness) -> Player {
  paste = Player(dish).tray.paste
  Player { tray: Tray(streaked(paste, paste.grains.size * percent / 100, left, rest)) }
}

pub fn Player.pressing(tool: Tool, x: F64, y: F64) -> Player {
  var player = Player()
  player.tray.obey(:press(tool, Vector(x, y)))
  player
}

pub fn Player.drag(edit self, x: F64, y: F64, seconds: F64) {
  @tray.advance((seconds * 120.0).round().to_int_clamped(), Vector(x, y))
}

pub fn Player.wait(edit self, seconds: F64) {
  pointer = @tray.mixer?.pointer else @tray.hand?.pursuit.pointer else Vector {}
  @drag(pointer.x, pointer.y, seconds)
}

// Holds a tool still, and lets go. With no time given, that's a click.
pub fn Player.use_tool(edit self, tool: Tool, x: F64, y: F64, seconds: F64 = 0.0) {
  @tray.obey(:press(tool, Vector(x, y)))
  @drag(x, y, seconds)
  @tray.obey(:release)
}

// Takes a tool from one end of the pool to the other and back, for as long as this, and lets go.
pub fn Player.sweep(edit self, tool: Tool, y: F64, speed: F64, seconds: F64) {
  (left, span) = (@tray.paste.dish.left() + 4.0, F64(@tray.paste.dish.inner_width) - 8.0)
  @tray.obey(:press(tool, Vector(left, y)))
  for frame in 1..=(seconds * 30.0).round().to_int_clamped() {
    laps = speed * F64(frame) / 30.0 / (2.0 * span)
    @drag(left + 2.0 * span * (laps - laps.round()).abs(), y, 1.0 / 30.0)
  }

  @tray.obey(:release)
}

// Rests a finger for three seconds, and then strokes 40 across the middle of the dish, at half the
// pool's depth. Returns the most grains that were solid at once.
pub fn Player.stroke(edit self, speed: F64, y: F64 = 62.8) -> Int {
  start = @tray.paste.dish.middle() - 20.0
  @tray.obey(:press(:finger, Vector(start, y)))
  @wait(3.0)
  var most_solid = 0

  // The finger lags behind the pointer, so it gets another half second.
  for tick in 1..=(40.0 / speed * 120.0).to_int_clamped() + 60 {
    @tray.advance(1, Vector(start + min(40.0, speed * F64(tick) / 120.0), y))
    most_solid = max(most_solid, @tray.paste.solid_count())
  }

  most_solid
}

pub fn Player.hand_position(self) -> Vector {
  @tray.hand?.body.position else panic("there's no hand")
}

pub fn Player.is_all_liquid(self) -> Bool { @tray.paste.hardnesses.all(hardness => hardness == 0) }

pub fn Player.solid_places(self) -> List<Vector> {
  var places = List<Vector>()
  for i, grain in @tray.paste.grains {
    if hardness.is_solid(@tray.paste.hardnesses[i]) { places.push(grain.position) }
  }

  places
}

pub fn Player.grains_above(self, y: F64) -> Int {
  @tray.paste.grains.count(grain => grain.position.y < y)
}

pub fn Player.grains_near_hand(self, distance: F64) -> Int {
  @tray.paste.grains.count(grain => grain.position.is_within(distance, @hand_position()))
}
