import ../play/helpers { Player }

test "a punch cracks the paste without losing a grain, and the cracks heal" {
  var player = Player()
  player.use_tool(:fist, 41.0, 40.0)
  player.wait(0.3)
  paste = player.tray.paste
  expect paste.cracks.all.count(crack => crack.joints.size >= 5) >= 2
  expect paste.bonds.count(bond => bond.is_broken) > 50
  expect paste.bonds.all(bond => not bond.is_broken or bond.load <= 0.0)
  expect paste.grains.size == 1680

  player.wait(3.0)
  expect player.tray.paste.cracks.all.is_empty()
  expect not player.tray.paste.bonds.any(bond => bond.is_broken)
}

test "a gentle stir cracks nothing" {
  var player = Player.pressing(:finger, 25.0, 60.0)
  for x in 26..55 {
    player.drag(F64(x), 60.0, 0.07)
    expect player.tray.paste.cracks.all.is_empty()
  }
}

test "a cut breaks the solid bonds across its stride, and no others" {
  // Four rungs of a ladder, at y = -1, 1, 2 and 3. The third is soft at one end.
  grains =
    [-1.0, 1.0, 2.0, 3.0].flat_map(y => [-0.5, 0.5].map(x => Grain { position: Vector(x, y) }))
  var rungs = List.filled_by(4, i => Bond { a: u16(2 * i), b: u16(2 * i + 1) })
  hardnesses: List<Hardness> = [1000, 1000, 1000, 1000, 1000, 500, 1000, 1000]
  expect cut(edit rungs, grains, hardnesses, Vector {}, Vector(0.0, 1.0)) == Joint { a: 2, b: 3 }
  expect rungs.map(rung => rung.is_broken) == [false, true, false, false]
}
