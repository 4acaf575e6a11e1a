// In the small dish, the middle is at x = 41, the surface near y = 51 and the floor at y = 74.4.
import ../physics/hardness
import ../physics/vector { Vector }
import ./tray { Tool, Tray }

// Someone at the small dish, which has had a moment to settle.
pub data Player { tray: Tray }

pub fn Player.new() -> Player {
  var player = Player { tray: Tray(:small) }
  player.wait(0.5)
  player
}

pub fn Player.pressing(tool: Tool, x: F64, y: F64) -> Player {
  var player = Player()
  player.tray.obey(:press(tool, Vector(x, y)))
  player
}

pub fn Player.drag(edit self, x: F64, y: F64, seconds: F64) {
  @tray.advance((seconds * 120.0).round().to_int_clamped(), Vector(x, y))
}

pub fn Player.wait(edit self, seconds: F64) {
  aim = @tray.hand?.aim else Vector {}
  @drag(aim.x, aim.y, seconds)
}

pub fn Player.hand_position(self) -> Vector {
  @tray.hand?.body.position else panic("there's no hand")
}

pub fn Player.is_all_liquid(self) -> Bool { @tray.paste.hardnesses.all(hardness => hardness == 0) }

pub fn Player.solid_places(self) -> List<Vector> {
  var places = List<Vector>()
  for i, grain in @tray.paste.grains {
    if hardness.is_solid(@tray.paste.hardnesses[i]) { places.push(grain.position) }
  }

  places
}

pub fn Player.grains_above(self, y: F64) -> Int {
  @tray.paste.grains.count(grain => grain.position.y < y)
}
