import ../physics/vector { Vector }
import ./helpers { Player }

// All that happens while the pointer goes through these places, each after so many seconds.
fn feats_of(tool: Tool, start: (F64, F64), moves: [(F64, F64, F64)]) -> List<Feat> {
  var player = Player.pressing(tool, start.0, start.1), seen = Set<Feat>(), from = start
  for (x, y, seconds) in moves {
    frames = (seconds * 20.0).round().to_int_clamped()
    for frame in 1..=frames {
      part = F64(frame) / F64(frames)
      player.drag(from.0 + (x - from.0) * part, from.1 + (y - from.1) * part, 0.05)
      for feat in happening(player.tray) { seen.add(feat) }
    }

    from = (x, y)
  }

  Feat.all.filter(feat => seen.has(feat))
}

test "a slow finger only sinks, and a quick one only jams" {
  set_time_limit(120s)
  expect feats_of(:finger, (41, 50), [(41, 70, 2), (41, 70, 0.5)]) == [:sink]
  expect feats_of(:finger, (25, 60), [(25, 60, 0.5), (60, 60, 0.3)]) == [:jam]
}

test "a ladle has to have paste in it to pour" {
  set_time_limit(120s)
  expect feats_of(:ladle, (41, 20), [(41, 20, 2)]).is_empty()
  expect feats_of(:ladle, (41, 56), [(41, 25, 1.5), (41, 25, 1.6)]) == [:pour]
}

test "a handful has to be rolled to be a ball" {
  set_time_limit(120s)
  expect not feats_of(:palm, (41, 25), [(41, 25, 2)]).has(:ball)
  expect feats_of(:palm, (41, 25), [(41, 25, 0.6), (52, 25, 0.3), (41, 25, 0.3)]).has(:ball)
}

test "a marble hasn't drowned until the paste has closed over it" {
  set_time_limit(120s)
  expect not feats_of(:marble, (41, 25), [(41, 25, 1.6)]).has(:drown)
  expect feats_of(:marble, (41, 25), [(41, 25, 5)]).has(:drown)
}

test "a marble that's lowered in by the ladle hasn't bounced, even after a punch beside it" {
  set_time_limit(120s)
  var player = Player.pressing(:marble, 41.0, 10.0)
  player.wait(0.3)
  player.tray.obey(:press(:ladle, Vector(41.0, 24.0)))
  player.wait(0.5)
  player.drag(41.0, 50.0, 3.0)
  player.tray.obey(:release)
  player.wait(2.0)
  expect player.tray.marbles[0].is_drowned(player.tray.paste)
  expect not happening(player.tray).has(:drown)

  player.tray.obey(:press(:fist, Vector(55.0, 24.0)))
  player.tray.obey(:release)
  player.wait(3.0)
  expect not happening(player.tray).has(:drown)
}
