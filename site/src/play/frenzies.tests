// Rough play with every tool, from which the paste has to recover. slow/frenzies.sh runs this file
// with many more seeds, so every frenzy belongs here.
import random
import ../physics/dish { Dish }
import ../physics/vector { Vector }
import ../physics/wetness { Wetness, driest, starting_mix, wettest }
import ./census { Census }
import ./feats
import ./helpers { Player }
import ./tray { Tool }

// A frenzy with just these is the roughest, and leaves the mix as it was.
const rough_tools: List<Tool> = [:finger, :fist, :ladle, :palm, :marble, :dropper]

// Five seconds of a child with every tool, who doesn't always let go or keep to the picture.
fn after_frenzy(
  dish: Dish,
  seed: Int,
  mix: Wetness = starting_mix,
  tools: [Tool] = Tool.all,
) -> Player {
  var player = Player(dish, mix: mix), rng = random.new(seed)
  width = dish.scene_width()
  for _ in 0..12 {
    tool = tools[rng.below(tools.size)]
    player.tray.obey(:press(tool, Vector(rng.float() * width, 40.0 + rng.float() * 44.0)))
    for _ in 0..3 {
      player.drag(rng.float() * (width + 58.0) - 30.0, rng.float() * 140.0 - 30.0, 0.14)
    }

    if rng.float() < 0.7 { player.tray.obey(:release) }
  }

  player.tray.obey(:release)
  player
}

// Waits until nothing is hard, flying or out of the picture, and returns false if that takes
// longer.
fn Player.settles_within(edit self, seconds: Int) -> Bool {
  width = @tray.paste.dish.scene_width()
  for _ in 0..4 * seconds {
    @wait(0.25)
    has_landed = @tray.marbles.all(marble => 40.0 < marble.body.position.y < 74.4)
      and @tray.paste.grains.all(grain => {
        Vector { x, y } = grain.position
        0.0 < x < width and 0.0 < y < 76.0 and grain.velocity.length() < 30.0
      })

    if has_landed and @is_all_liquid() and @tray.paste.cracks.all.is_empty() { return true }
  }

  false
}

test "after a frenzy every grain is still in the picture, and all of them melt" {
  set_time_limit(120s)

  // In the large dish, seed -1 once left a crumb spinning.
  (dish, seed) =
    each((Dish.small, 1), (Dish.small, 2), (Dish.small, 3), (Dish.small, 4), (Dish.large, -1))
  var player = after_frenzy(dish, seed, tools: rough_tools)
  expect not player.is_all_liquid()
  player.wait(8.0)
  expect player.is_all_liquid() and player.tray.paste.cracks.all.is_empty()
  places = player.tray.paste.grains.map(grain => grain.position)
  expect places.count(place => 0.0 < place.x < dish.scene_width() and 0.0 < place.y < 76.0)
    == if dish == :small { 1680 } else { 3500 }
}

test "the driest and the wettest paste also melt after a frenzy, and can be wiped up" {
  set_time_limit(120s)
  (dish, mix) = (each(Dish.small, Dish.large), each(driest, wettest))
  var player = after_frenzy(dish, 10, mix: mix, tools: rough_tools)
  expect player.settles_within(8)
  player.tray.obey(:wipe_up)
  expect player.settles_within(5)
  count = if dish == :small { 1680 } else { 3500 }
  expect Census.of(player.tray.paste) == Census { liquid: count }
}

// Each run takes seconds, so the gate tries only these. slow/frenzies.sh lifts the limit.
type Seed = Int where 10 <= it < 22

test "any frenzy melts, and then one wipe leaves all the paste liquid in the dish" (
  dish: Dish,
  seed: Seed,
) {
  set_time_limit(120s)
  var player = after_frenzy(dish, seed)
  water = player.tray.paste.water()
  expect player.settles_within(8)

  player.tray.obey(:wipe_up)
  expect player.settles_within(5) and player.tray.paste.water() == water
  expect Census.of(player.tray.paste) == Census { liquid: if dish == :small { 1680 } else { 3500 } }
}

test "any frenzy in the driest paste melts within eight seconds" (dish: Dish, seed: Seed) {
  set_time_limit(120s)
  var player = after_frenzy(dish, seed, mix: driest, tools: rough_tools)
  expect player.settles_within(8)
}

test "starting over in the middle of any frenzy leaves a calm, full dish" (dish: Dish, seed: Seed) {
  set_time_limit(120s)
  var player = after_frenzy(dish, seed)
  player.tray.obey(:start_over)
  for _ in 0..4 {
    player.wait(0.25)
    expect player.is_all_liquid() and player.grains_above(48.0) == 0
    expect Census.of(player.tray.paste).spilled == 0
  }
}

test "any frenzy that's evened out keeps its water, ticks nothing more, and still melts" (
  dish: Dish,
  seed: Seed,
) {
  set_time_limit(120s)
  var player = after_frenzy(dish, seed)
  (water, happening) = (player.tray.paste.water(), feats.happening(player.tray))
  player.tray.obey(:even_out)
  expect player.tray.paste.is_even() and feats.happening(player.tray) == happening
  expect player.settles_within(8) and player.tray.paste.water() == water
}
