// What Even it out does to a whole tray. physics/evening.tests has its arithmetic.
import ../physics/dish { Dish }
import ../physics/paste { arranged, streaked }
import ../physics/vector { Vector }
import ../physics/wetness { driest, starting_mix, wettest }
import ./helpers { Player }
import ./tray { Tray }

test "a dry half and a wet half even out to the starting mix, where 12 slides and 40 jams" {
  set_time_limit(120s)
  var player = Player.with_streak(each(Dish.small, Dish.large), 50, driest, wettest)
  expect not player.tray.paste.is_even()
  player.tray.obey(:even_out)
  expect player.tray.paste.wetnesses.all(wetness => wetness == starting_mix)
  var other = copy player
  expect player.stroke(12.0) == 0 and other.stroke(40.0) > 100
}

test "evening out leaves the coloring and a sunken marble as they were, and splashes nothing" {
  set_time_limit(120s)
  dish = each(Dish.small, Dish.large)
  var player = Player.with_streak(dish, 50, driest, wettest)
  player.use_tool(:dropper, dish.middle(), 62.0, seconds: 0.1)
  player.use_tool(:marble, dish.middle() + each(-15.0, 15.0), 10.0, seconds: 10.0)
  expect player.tray.marbles[0].body.position.y > 69.0 and player.tray.paste.dyes.has(:pink)

  before = copy player.tray
  player.tray.obey(:even_out)
  expect player.tray.paste.grains == before.paste.grains and player.tray.marbles == before.marbles
  for _ in 0..20 {
    player.wait(0.1)
    expect player.grains_above(48.0) == before.paste.grains.count(it => it.position.y < 48.0)
    expect player.tray.marbles[0].body.position.y > 69.0 and player.tray.paste.is_even()
  }

  expect player.tray.paste.dyes == before.paste.dyes
}

test "evening out takes in a drop in the air, and a spill only once it's wiped up" {
  paste = arranged(:small, [(Vector(5.0, 75.5), 0), (Vector(11.2, 5.0), 0)])
  var tray = Tray(streaked(paste, 2, wettest, driest))
  tray.obey(:even_out)
  expect tray.paste.wetnesses[0] == wettest and tray.paste.is_even()
  expect tray.paste.wetnesses[1..].all(wetness => wetness is 595 | 596)

  tray.obey(:wipe_up)
  expect not tray.paste.is_even()
  tray.obey(:even_out)
  expect tray.paste.wetnesses.all(wetness => wetness is 1190 | 1191)
  expect tray.paste.water() == 2_000_000
}
