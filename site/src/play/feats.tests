import ../physics/dish { Dish }
import ../physics/grain { tick_seconds }
import ../physics/vector { Vector }
import ../physics/wetness { driest, starting_mix, wettest }
import ./helpers { Player }

// All that happens while the pointer goes through these places, each after so many seconds.
fn feats_of(tool: Tool, start: (F64, F64), moves: [(F64, F64, F64)]) -> List<Feat> {
  var player = Player.pressing(tool, start.0, start.1), seen = Set<Feat>(), from = start
  for (x, y, seconds) in moves {
    frames = (seconds * 20.0).round().to_int_clamped()
    for frame in 1..=frames {
      part = F64(frame) / F64(frames)
      player.drag(from.0 + (x - from.0) * part, from.1 + (y - from.1) * part, 0.05)
      for feat in happening(player.tray) { seen.add(feat) }
    }

    from = (x, y)
  }

  Feat.all.filter(feat => seen.has(feat))
}

test "a slow finger only sinks, and a quick one only jams" {
  set_time_limit(120s)
  expect feats_of(:finger, (41, 50), [(41, 70, 2), (41, 70, 0.5)]) == [:sink]
  expect feats_of(:finger, (25, 60), [(25, 60, 0.5), (60, 60, 0.3)]) == [:jam]
}

test "a ladle has to have paste in it to pour" {
  set_time_limit(120s)
  expect feats_of(:ladle, (41, 20), [(41, 20, 2)]).is_empty()
  expect feats_of(:ladle, (41, 56), [(41, 25, 1.5), (41, 25, 1.6)]) == [:pour]
}

test "a handful has to be rolled to be a ball" {
  set_time_limit(120s)
  expect not feats_of(:palm, (41, 25), [(41, 25, 2)]).has(:ball)
  expect feats_of(:palm, (41, 25), [(41, 25, 0.6), (52, 25, 0.3), (41, 25, 0.3)]).has(:ball)
}

test "a marble hasn't drowned until the paste has closed over it" {
  set_time_limit(120s)
  expect not feats_of(:marble, (41, 25), [(41, 25, 1.6)]).has(:drown)
  expect feats_of(:marble, (41, 25), [(41, 25, 5)]).has(:drown)
}

test "a marble that's lowered in by the ladle hasn't bounced, even after a punch beside it" {
  set_time_limit(120s)
  var player = Player.pressing(:marble, 41.0, 10.0)
  player.wait(0.3)
  player.tray.obey(:press(:ladle, Vector(41.0, 24.0)))
  player.wait(0.5)
  player.drag(41.0, 50.0, 3.0)
  player.tray.obey(:release)
  player.wait(2.0)
  expect player.tray.marbles[0].is_drowned(player.tray.paste)
  expect not happening(player.tray).has(:drown)

  player.use_tool(:fist, 55.0, 24.0)
  player.wait(3.0)
  expect not happening(player.tray).has(:drown)
}

test "only a quick stroke that's in wetted paste and leaves it liquid shows it too runny to jam" {
  set_time_limit(120s)
  (mix, speed, y, is_ticked) = each(
    (wettest, 90.0, 62.8, true),
    (wettest, 40.0, 62.8, true),
    (wettest, 400.0, 62.8, true),
    (wettest, 20.0, 62.8, false),
    (wettest, 90.0, 30.0, false),
    (wettest, 90.0, 47.0, false),
    (700_000, 90.0, 62.8, false),
    (starting_mix, 20.0, 62.8, false),
    (starting_mix, 90.0, 62.8, false),
    (starting_mix, 90.0, 49.0, false),
    (driest, 90.0, 62.8, false),
  )
  var player = Player(each(Dish.small, Dish.large), mix: mix)
  _ = player.stroke(speed, y: y)
  expect happening(player.tray).has(:slide) == is_ticked
}

test "a stroke through a wet patch counts, unless it runs on and jams" {
  set_time_limit(120s)
  var player = Player(:large)
  for x in [30.0, 40.0, 50.0] { player.use_tool(:jug, x, 62.0, seconds: 1.5) }
  player.tray.obey(:press(:finger, Vector(25.0, 62.0)))
  player.wait(1.0)
  (x, is_ticked) = each((50.0, true), (100.0, false))
  player.drag(x, 62.0, (x - 25.0) / 90.0)
  player.wait(0.5)
  expect happening(player.tray).has(:slide) == is_ticked
}

test "one long stroke that jams at its far end shows only that, and one that never jams is runny" {
  set_time_limit(120s)
  (last_x, feat) = each((90, Feat.jam), (126, Feat.slide))
  var player = Player(:large), seen = Set<Feat>(), most_solid = 0
  for x in 18..=last_x by 12 { player.use_tool(:jug, F64(x), 62.0, seconds: 1.5) }
  player.tray.obey(:press(:finger, Vector(18.0, 62.0)))
  player.wait(2.0)
  for tick in 1..=210 {
    player.drag(18.0 + 112.0 * F64(min(tick, 150)) / 150.0, 62.0, tick_seconds)
    if tick == 150 { player.tray.obey(:release) }
    for it in happening(player.tray) { seen.add(it) }
    most_solid = max(most_solid, player.tray.paste.solid_count())
  }

  expect (most_solid > 0) == (feat == :jam)
  expect Feat.all.filter(it => seen.has(it)) == [feat]
}

test "stirring the wettest paste counts once it stops, but only with a finger" {
  var player = Player(mix: wettest)
  tool = each(Tool.finger, Tool.fist, Tool.jug)
  player.sweep(tool, 64.0, 70.0, 1.5)
  expect not happening(player.tray).has(:slide)
  player.wait(0.1)
  expect happening(player.tray).has(:slide) == (tool == :finger)
}

test "a rescue takes the gauge from Runny to Just right, and starting over forgets it was Runny" {
  set_time_limit(120s)
  (seconds, word, starts_over) =
    each((4.0, "Runny", false), (4.0, "Runny", true), (1.6, "Thin", false))
  var player = Player()
  player.sweep(:jug, 62.0, 60.0, seconds)
  expect Gauge.of(player.tray.paste).reading().word == word
  if starts_over { player.tray.obey(:start_over) }
  is_rescue = word == "Runny" and not starts_over

  while Gauge.of(player.tray.paste).mean > 490_000 {
    is_just_right = Gauge.of(player.tray.paste).mean <= 600_000
    expect happening(player.tray).has(:rescue) == (is_rescue and is_just_right)
    player.sweep(:sponge, 62.0, 400.0, 0.2)
  }

  expect happening(player.tray).has(:rescue) == is_rescue
}
