import ./helpers { Player }

// How far the marble climbed, each time that it climbed enough to see.
fn hops(heights: [F64]) -> List<F64> {
  var found = List<F64>(), climb = 0.0
  for i in 1..heights.size {
    if heights[i] < heights[i - 1] {
      climb += heights[i - 1] - heights[i]
    } else {
      if climb > 1.0 { found.push(climb) }
      climb = 0.0
    }
  }

  found
}

test "a marble bounces once and then drowns, wherever the click was" {
  set_time_limit(120s)
  (x, y) = each((41.0, 70.0), (25.0, 2.0), (80.0, 30.0))
  var player = Player.pressing(:marble, x, y), heights = List<F64>()
  while not player.tray.marbles[0].is_drowned(player.tray.paste) {
    expect heights.size < 240
    heights.push(player.tray.marbles[0].body.position.y)
    player.wait(0.025)
  }

  expect hops(heights).size == 1 and hops(heights)[0] > 7.0
}

test "marbles that are dropped together don't pass through each other" {
  set_time_limit(120s)
  var player = Player()
  for _ in 0..3 { player.tray.obey(:press(:marble, Vector(41.0, 10.0))) }
  player.wait(3.0)
  [a, b, c] = player.tray.marbles.map(marble => marble.body.position) else panic("one is missing")
  expect not (a.is_within(5.0, b) or b.is_within(5.0, c) or a.is_within(5.0, c))
}

test "a thirteenth marble takes the place of the first" {
  var player = Player()
  for x in 20..33 { player.tray.obey(:press(:marble, Vector(F64(x), 10.0))) }
  expect player.tray.marbles.size == 12 and player.tray.marbles[0].body.position.x == 21.0
}
