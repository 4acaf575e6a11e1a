import ../physics/dish { Dish }
import ../physics/paste { arranged, wetness_between }
import ../physics/wetness { driest, starting_mix, wettest }
import ./helpers { Player }
import ./tray { Command, Tool }

fn gap_between_ends(player: Player) -> Int {
  paste = player.tray.paste
  (left, right) = (paste.dish.left(), paste.dish.right())
  wetness_between(paste, left, left + 15.0) - wetness_between(paste, right - 15.0, right)
}

// The wetness of each grain that's on the table, by its number.
fn spilled(player: Player) -> Map<Int, Int> {
  var found = Map<Int, Int>()
  paste = player.tray.paste
  for i, grain in paste.grains {
    if paste.dish.is_spilled(grain.position) { found[i] = paste.wetnesses[i] }
  }

  found
}

// Wets a patch, and flings ladles of it onto the table at the left.
fn with_wet_spill(dish: Dish) -> Player {
  var player = Player(dish)
  player.use_tool(:jug, 57.0, 62.0, seconds: 0.6)
  while spilled(player).size <= 40 {
    player.tray.obey(:press(:ladle, Vector(57.0, 60.0)))
    player.drag(57.0, 20.0, 2.0)
    player.drag(24.0, 12.0, 0.5)
    player.tray.obey(:release)
    player.wait(1.0)
  }

  player.wait(4.0)
  player
}

test "Water and Sponge change the paste around the pointer or below it, and push nothing" {
  (tool, limit) = each((Tool.jug, wettest), (Tool.sponge, driest))
  y = each(-20.0, 30.0, 62.0, 100.0)
  var player = Player(), untouched = copy player
  player.use_tool(tool, 30.0, y, seconds: 1.5)
  untouched.wait(1.5)
  paste = player.tray.paste
  expect paste.grains == untouched.tray.paste.grains
  expect (wetness_between(paste, 27.0, 33.0) - limit).abs() < 150_000
  expect wetness_between(paste, 55.0, 71.0) == starting_mix
}

test "twenty seconds of sweeping takes the large dish to the end of the gauge, at any height" {
  set_time_limit(120s)
  (tool, limit) = each((Tool.jug, wettest), (Tool.sponge, driest))
  (y, speed) = each((44.0, 12.0), (62.0, 90.0), (73.0, 30.0))
  var player = Player(:large)
  player.sweep(tool, y, speed, 20.0)
  expect (player.tray.paste.water() / 3500 - limit).abs() < 25_000
}

test "every grain can be brought to either limit, and then more changes nothing" {
  set_time_limit(120s)
  (tool, limit) = each((Tool.jug, wettest), (Tool.sponge, driest))
  var player = Player()
  for seconds in [16.0, 2.0] {
    player.sweep(tool, 62.0, 30.0, seconds)
    expect player.tray.paste.wetnesses == List.filled(1680, limit)
  }
}

test "a wet end stays the wetter for ten seconds, and less so if it's stirred" {
  set_time_limit(120s)
  var player = Player(each(Dish.small, Dish.large))
  player.use_tool(:jug, 18.0, 62.0, seconds: 2.0)
  water = player.tray.paste.water()
  var stirrer = copy player
  player.wait(10.0)
  stirrer.sweep(:finger, 62.0, each(12.0, 90.0), 10.0)
  expect gap_between_ends(player) > 300_000
  expect gap_between_ends(stirrer) < gap_between_ends(player) * 9 / 10
  expect player.tray.paste.water() == water and stirrer.tray.paste.water() == water
}

test "sponging the pool leaves a spill as wet as it was, and so do a punch, a marble and a wipe" {
  set_time_limit(120s)
  var player = with_wet_spill(each(Dish.small, Dish.large))
  (before, poured) = (spilled(player), player.tray.paste.water())
  expect before.size > 30 and before.values().sum() > 600_000 * before.size

  player.use_tool(:sponge, 11.5, 70.0, seconds: 1.0)
  player.sweep(:sponge, 62.0, 60.0, 2.0)
  water = player.tray.paste.water()
  expect water < poured and spilled(player).keys() == before.keys()
  expect spilled(player).values().sum() == before.values().sum()

  player.use_tool(:fist, 41.0, 60.0, seconds: 0.5)
  player.use_tool(:marble, 50.0, 10.0, seconds: 2.0)
  wetnesses = copy player.tray.paste.wetnesses
  player.tray.obey(:wipe_up)
  expect player.tray.paste.wetnesses == wetnesses
  player.wait(2.0)
  expect player.tray.paste.water() == water
}

test "from the air over the table, they reach the spill and not the pool" {
  set_time_limit(120s)
  (tool, limit) = each((Tool.jug, wettest), (Tool.sponge, driest))
  var player = with_wet_spill(:small)
  in_dish = player.tray.paste.water() - spilled(player).values().sum()
  player.use_tool(tool, 5.0, 5.0, seconds: 3.0)
  after = spilled(player).values()
  expect not after.is_empty() and after.all(wetness => wetness == limit)
  expect player.tray.paste.water() - after.sum() == in_dish
}

test "letting go, another tool or starting over stops the water at once" {
  var player = Player.pressing(:jug, 41.0, 60.0)
  player.wait(0.1)
  player.tray.obey(each(Command.release, :press(:finger, Vector(41.0, 60.0)), :start_over))
  water = player.tray.paste.water()
  player.wait(0.1)
  expect player.tray.paste.water() == water
}

test "a drop that hangs over the paste doesn't shelter it" {
  x = each(0.5, 41.0)
  var paste = arranged(:small, [(Vector(x, 10.0), 0), (Vector(x, 70.0), 0)])
  var jug = Mixer(:jug, Vector(x, 5.0))
  jug.work(Vector(x, 5.0), 51.0, edit paste)
  expect paste.wetnesses[0] > starting_mix and paste.wetnesses[1] > starting_mix
}
