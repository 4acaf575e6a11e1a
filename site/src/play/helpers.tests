// The middle is at x = 41 in the small dish, and 73.5 in the large. In both, the surface is near
// y = 51 and the floor is at y = 74.4.
import ../physics/dish { Dish }
import ../physics/hardness
import ../physics/vector { Vector }
import ./tray { Tool, Tray }

// Someone at a dish that has had a moment to settle.
pub data Player { tray: Tray }

pub fn Player.new(dish: Dish = :small) -> Player {
  var player = Player { tray: Tray(dish) }
  player.wait(0.5)
  player
}

pub fn Player.pressing(tool: Tool, x: F64, y: F64) -> Player {
  var player = Player()
  player.tray.obey(:press(tool, Vector(x, y)))
  player
}

pub fn Player.drag(edit self, x: F64, y: F64, seconds: F64) {
  @tray.advance((seconds * 120.0).round().to_int_clamped(), Vector(x, y))
}

pub fn Player.wait(edit self, seconds: F64) {
  aim = @tray.hand?.aim else Vector {}
  @drag(aim.x, aim.y, seconds)
}

pub fn Player.hand_position(self) -> Vector {
  @tray.hand?.body.position else panic("there's no hand")
}

pub fn Player.is_all_liquid(self) -> Bool { @tray.paste.hardnesses.all(hardness => hardness == 0) }

pub fn Player.solid_places(self) -> List<Vector> {
  var places = List<Vector>()
  for i, grain in @tray.paste.grains {
    if hardness.is_solid(@tray.paste.hardnesses[i]) { places.push(grain.position) }
  }

  places
}

pub fn Player.grains_above(self, y: F64) -> Int {
  @tray.paste.grains.count(grain => grain.position.y < y)
}
