import ../physics/paste { arranged, streaked }
import ../physics/wetness { driest, wettest }
import ./census { Census }
import ./feats
import ./helpers { Player }

test "wiping up puts back all that was spilled, even if it's done twice" {
  set_time_limit(120s)
  var player = Player.pressing(:ladle, 25.0, 60.0)
  player.drag(25.0, 20.0, 1.0)
  player.drag(50.0, 10.0, 0.4)
  player.tray.obey(:release)
  player.wait(3.0)
  spilled = player.tray.paste.grains.count(grain => not (10.2 < grain.position.x < 71.8))
  expect spilled > 30 and Census.of(player.tray.paste).spilled == spilled

  player.tray.obey(:wipe_up)
  player.tray.obey(:wipe_up)
  player.wait(5.0)
  expect Census.of(player.tray.paste) == Census { liquid: 1680 }
}

test "starting over brings back the starting mix, in which a stroke at 20 slides and 40 jams" {
  set_time_limit(120s)
  var player = Player(mix: each(driest, wettest))
  player.tray.obey(:start_over)
  expect player.tray.paste.wetnesses == List.filled(1680, starting_mix)
  player.wait(0.5)
  var other = copy player
  expect player.stroke(20.0) == 0 and other.stroke(40.0) > 100
}

test "starting over takes the marbles out, and wiping up leaves them in" {
  var player = Player.pressing(:marble, 41.0, 10.0)
  player.tray.obey(:wipe_up)
  expect player.tray.marbles.size == 1
  player.tray.obey(:start_over)
  expect player.tray.marbles.is_empty()
}

test "starting over catches a handful that's still flying toward the table" {
  set_time_limit(120s)
  var player = Player.pressing(:palm, 25.0, 20.0)
  player.wait(1.0)
  player.drag(50.0, -10.0, 0.15)
  player.tray.obey(:release)
  player.wait(0.1)
  player.tray.obey(:start_over)
  player.wait(3.0)
  expect Census.of(player.tray.paste) == Census { liquid: 1680 }
}

test "both chores put a spill back, and only starting over takes out the coloring" {
  var tray = Tray(arranged(:small, [(Vector(5.0, 75.5), 0)]))
  tray.obey(:press(:dropper, Vector(41.0, 60.0)))
  expect Census.of(tray.paste).spilled == 1
  chore = each(Command.wipe_up, Command.start_over)
  tray.obey(chore)
  expect Census.of(tray.paste).spilled == 0 and tray.paste.dyes.has(:pink) == (chore == :wipe_up)
}

// This is here because only the tray's own tests can set `has_been_runny`.
test "evening out is no rescue, however near the gauge is to Just right" {
  var tray = Tray { paste: streaked(Paste(:small), 1, 603_000, 600_000), has_been_runny: true }
  expect Gauge.of(tray.paste).mean == 600_001 and feats.happening(tray).is_empty()
  tray.obey(:even_out)
  expect feats.happening(tray).is_empty()
}

// This is here because only the tray's own tests can put a marble on the bottom.
test "the tools still find the surface when there's a row of marbles on the bottom" {
  set_time_limit(120s)
  var player = Player()
  for x in [32.0, 38.0, 44.0, 50.0] { player.tray.obey(:press(:marble, Vector(x, 10.0))) }
  for edit marble in player.tray.marbles { marble.body.position.y = 71.7 }
  player.wait(2.0)
  expect player.tray.marbles.all(marble => marble.body.position.y > 70.0)

  // A punch starts well above the paste, a grab just under its top, and a drop lands on it.
  player.tray.obey(:press(:fist, Vector(41.0, 20.0)))
  expect 25.0 < player.hand_position().y < 31.0
  player.tray.obey(:press(:palm, Vector(41.0, 20.0)))
  expect 56.0 < player.hand_position().y < 62.0
  player.tray.obey(:press(:dropper, Vector(41.0, 20.0)))
  paste = player.tray.paste
  expect paste.dyes.has(:pink)
  for i, dye in paste.dyes { expect dye == :mint or paste.grains[i].position.y < 60.0 }

  // A ladle that's resting in the pool has nothing to pour.
  player.tray.obey(:press(:ladle, Vector(41.0, 54.0)))
  player.wait(1.0)
  expect player.tray.hand?.tilt() == 0.0
}
