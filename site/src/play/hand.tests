import ../physics/grain { tick_seconds }
import ../physics/wetness { driest, starting_mix, wettest }
import ./helpers { Player }

test "a slow finger sinks to the bottom, and nothing turns solid" {
  set_time_limit(120s)
  var player = Player.pressing(:finger, 41.0, 44.0)
  for y in 45..=70 {
    player.drag(41.0, F64(y), 0.075)
    expect player.tray.paste.solid_count() == 0
  }

  player.wait(1.0)
  expect player.hand_position().y > 68.0
}

test "a fast finger is stopped short, and sinks the rest of the way once the pointer rests" {
  set_time_limit(120s)
  var player = Player(mix: each(starting_mix, driest))
  player.tray.obey(:press(:finger, Vector(41.0, 30.0)))
  player.wait(0.3)
  player.drag(41.0, 69.0, 0.2)
  player.wait(0.15)
  expect player.hand_position().y < 60.0
  expect player.tray.paste.solid_count() > 150

  player.wait(4.0)
  expect player.hand_position().y > 68.0
  expect player.is_all_liquid()
}

test "a quick stir jams the paste ahead of the finger, more than behind it" {
  set_time_limit(120s)
  var player = Player.pressing(:finger, 28.0, 62.0)
  player.wait(1.5)
  player.drag(60.0, 62.0, 0.2)
  (solid, x) = (player.solid_places(), player.hand_position().x)
  expect solid.count(place => place.x > x) > 2 * solid.count(place => place.x < x)
  expect solid.any(place => place.x > x + 9.0)
}

test "in the starting mix, a stroke at 20 slides and one at 40 jams" {
  set_time_limit(120s)
  var player = Player(each(Dish.small, Dish.large)), other = copy player
  expect player.stroke(20.0) == 0 and other.stroke(40.0) > 100
}

test "the driest paste lies liquid, and in it a stroke at 12 slides and one at 20 jams" {
  set_time_limit(120s)
  var player = Player(each(Dish.small, Dish.large), mix: driest)
  player.wait(10.0)
  expect player.is_all_liquid()
  var other = copy player
  expect player.stroke(12.0) == 0 and other.stroke(20.0) >= 50
}

test "in the wettest paste no stroke jams, and no punch cracks" {
  set_time_limit(120s)
  var player = Player(each(Dish.small, Dish.large), mix: wettest)
  expect player.stroke(each(90.0, 600.0)) == 0
  player.tray.obey(:press(:fist, Vector(41.0, 70.0)))
  for _ in 0..60 {
    player.wait(tick_seconds)
    expect player.is_all_liquid() and player.tray.paste.cracks.all.is_empty()
  }
}

test "a hand stays over the dish, wherever the pointer goes" {
  var player = Player.pressing(:finger, -50.0, 20.0)
  expect player.hand_position() == Vector(16.0, 20.0)
  player.drag(500.0, 20.0, 1.0)
  expect player.hand_position().is_within(0.01, Vector(66.0, 20.0))
}

test "a punch lands wherever it was aimed from, and the paste stops it near the surface" {
  set_time_limit(120s)
  var player = Player()
  player.use_tool(:fist, each(2.0, 41.0), each(5.0, 70.0))
  var deepest = 0.0, most_solid = 0
  while player.tray.hand is not none {
    deepest = max(deepest, player.hand_position().y)
    most_solid = max(most_solid, player.tray.paste.solid_count())
    player.wait(0.01)
  }

  expect 46.0 < deepest < 56.0
  expect most_solid > 400
}

test "a fist that's left resting where it struck sinks in" {
  set_time_limit(120s)
  var player = Player.pressing(:fist, 41.0, 62.0)
  player.wait(5.0)
  expect player.hand_position().y > 61.0 and player.is_all_liquid()
}

test "a hand that's let go stays where it was, and is gone a moment later" {
  var player = Player()
  player.use_tool(:finger, 30.0, 20.0)
  player.drag(60.0, 20.0, 0.25)
  expect player.hand_position() == Vector(30.0, 20.0)
  player.wait(0.1)
  expect player.tray.hand is none
}
