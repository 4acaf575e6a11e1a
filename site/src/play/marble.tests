import ../physics/wetness { driest, wettest }
import ./helpers { Player }

// How far the marble climbed, each time that it climbed enough to see.
fn hops(heights: [F64]) -> List<F64> {
  var found = List<F64>(), climb = 0.0
  for i in 1..heights.size {
    if heights[i] < heights[i - 1] {
      climb += heights[i - 1] - heights[i]
    } else {
      if climb > 1.0 { found.push(climb) }
      climb = 0.0
    }
  }

  found
}

test "a marble bounces once and then drowns, wherever the click was" {
  set_time_limit(120s)
  dish = each(Dish.small, Dish.large)
  (x, y) = each((dish.middle(), 70.0), (25.0, 2.0), (dish.scene_width() - 2.0, 30.0))
  var player = Player(dish), heights = List<F64>()
  player.tray.obey(:press(:marble, Vector(x, y)))
  while not player.tray.marbles[0].is_drowned(player.tray.paste) {
    expect heights.size < 240
    heights.push(player.tray.marbles[0].body.position.y)
    player.wait(0.025)
  }

  expect hops(heights).size == 1 and hops(heights)[0] > 7.0
}

test "a marble drowns in the driest paste after its bounce, and in the wettest with none" {
  set_time_limit(120s)
  (mix, bounces) = each((driest, 1), (wettest, 0))
  var player = Player(each(Dish.small, Dish.large), mix: mix)
  player.tray.obey(:press(:marble, Vector(41.0, 10.0)))
  player.wait(5.0)
  marble = player.tray.marbles[0]
  expect marble.bounces == bounces and marble.is_drowned(player.tray.paste)
}

test "twelve marbles in quick succession all bounce, if none lands on another" {
  set_time_limit(120s)
  var player = Player(:large), heights = List.filled(12, List<F64>())

  // The last one gets six seconds, as a lone one does.
  for moment in 0..132 + 240 {
    if moment % 12 == 0 and moment < 144 {
      player.tray.obey(:press(:marble, Vector(24.0 + 9.0 * F64(moment / 12 * 5 % 12), 10.0)))
    }

    player.wait(0.025)
    for i, marble in player.tray.marbles { heights[i].push(marble.body.position.y) }
  }

  for i, marble in player.tray.marbles {
    expect marble.bounces == 1 and hops(heights[i]).count(hop => hop > 7.0) == 1
    expect marble.is_drowned(player.tray.paste)
  }
}

// A marble whose fall is broken by another can land too gently to jam the paste.
test "twelve marbles on one spot all drown, and all bounce but those that land gently" {
  set_time_limit(120s)
  dish = each(Dish.small, Dish.large)
  var player = Player(dish), landing_speeds = Map<Int, F64>()
  for tick in 0..9 * 120 {
    if tick % 36 == 0 and tick < 12 * 36 {
      player.tray.obey(:press(:marble, Vector(dish.middle(), 10.0)))
    }

    player.wait(tick_seconds)
    for i, marble in player.tray.marbles {
      if marble.body.contacts > 3 { _ = landing_speeds.get_or_insert(i, marble.body.velocity.y) }
    }
  }

  // A marble that falls freely lands at about 110.
  expect landing_speeds.size == 12 and landing_speeds.count((_, speed) => speed > 25.0) >= 5
  for i, speed in landing_speeds {
    marble = player.tray.marbles[i]
    expect marble.bounces == 1 or speed < 25.0
    expect marble.is_drowned(player.tray.paste) and marble.body.position.y > 56.0
  }
}

test "marbles that are dropped together don't pass through each other" {
  set_time_limit(120s)
  var player = Player()
  for _ in 0..3 { player.tray.obey(:press(:marble, Vector(41.0, 10.0))) }
  player.wait(3.0)
  [a, b, c] = player.tray.marbles.map(marble => marble.body.position) else panic("one is missing")
  expect not (a.is_within(5.0, b) or b.is_within(5.0, c) or a.is_within(5.0, c))
}

test "a thirteenth marble takes the place of the first" {
  var player = Player()
  for x in 20..33 { player.tray.obey(:press(:marble, Vector(F64(x), 10.0))) }
  expect player.tray.marbles.size == 12 and player.tray.marbles[0].body.position.x == 21.0
}
