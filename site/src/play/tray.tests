import random
import ../physics/dish { Dish, Side }
import ../physics/paste { arranged, streaked }
import ../physics/wetness { Wetness, driest, starting_mix, wettest }
import ./census { Census }
import ./feats
import ./helpers { Player }

// A frenzy with just these is the roughest, and leaves the mix as it was.
const rough_tools: List<Tool> = [:finger, :fist, :ladle, :palm, :marble, :dropper]

// Five seconds of a child with every tool, who doesn't always let go or keep to the picture.
fn after_frenzy(
  dish: Dish,
  seed: Int,
  mix: Wetness = starting_mix,
  tools: [Tool] = Tool.all,
) -> Player {
  var player = Player(dish, mix: mix), rng = random.new(seed)
  width = dish.scene_width()
  for _ in 0..12 {
    tool = tools[rng.below(tools.size)]
    player.tray.obey(:press(tool, Vector(rng.float() * width, 40.0 + rng.float() * 44.0)))
    for _ in 0..3 {
      player.drag(rng.float() * (width + 58.0) - 30.0, rng.float() * 140.0 - 30.0, 0.14)
    }

    if rng.float() < 0.7 { player.tray.obey(:release) }
  }

  player.tray.obey(:release)
  player
}

// Waits until nothing is hard, flying or out of the picture, and returns false if that takes
// longer.
fn Player.settles_within(edit self, seconds: Int) -> Bool {
  width = @tray.paste.dish.scene_width()
  for _ in 0..4 * seconds {
    @wait(0.25)
    has_landed = @tray.marbles.all(marble => 40.0 < marble.body.position.y < 74.4)
      and @tray.paste.grains.all(grain => {
        Vector { x, y } = grain.position
        0.0 < x < width and 0.0 < y < 76.0 and grain.velocity.length() < 30.0
      })

    if has_landed and @is_all_liquid() and @tray.paste.cracks.all.is_empty() { return true }
  }

  false
}

test "after a frenzy every grain is still in the picture, and all of them melt" {
  set_time_limit(120s)

  // In the large dish, seed -1 once left a crumb spinning.
  (dish, seed) =
    each((Dish.small, 1), (Dish.small, 2), (Dish.small, 3), (Dish.small, 4), (Dish.large, -1))
  var player = after_frenzy(dish, seed, tools: rough_tools)
  expect not player.is_all_liquid()
  player.wait(8.0)
  expect player.is_all_liquid() and player.tray.paste.cracks.all.is_empty()
  places = player.tray.paste.grains.map(grain => grain.position)
  expect places.count(place => 0.0 < place.x < dish.scene_width() and 0.0 < place.y < 76.0)
    == if dish == :small { 1680 } else { 3500 }
}

test "the driest and the wettest paste also melt after a frenzy, and can be wiped up" {
  set_time_limit(120s)
  (dish, mix) = (each(Dish.small, Dish.large), each(driest, wettest))
  var player = after_frenzy(dish, 10, mix: mix, tools: rough_tools)
  expect player.settles_within(8)
  player.tray.obey(:wipe_up)
  expect player.settles_within(5)
  count = if dish == :small { 1680 } else { 3500 }
  expect Census.of(player.tray.paste) == Census { liquid: count }
}

// Each run takes seconds, so the gate tries only these. slow/frenzies.sh lifts the limit.
type Seed = Int where 10 <= it < 22

test "any frenzy melts, and then one wipe leaves all the paste liquid in the dish" (
  dish: Dish,
  seed: Seed,
) {
  set_time_limit(120s)
  var player = after_frenzy(dish, seed)
  water = player.tray.paste.water()
  expect player.settles_within(8)

  player.tray.obey(:wipe_up)
  expect player.settles_within(5) and player.tray.paste.water() == water
  expect Census.of(player.tray.paste) == Census { liquid: if dish == :small { 1680 } else { 3500 } }
}

test "any frenzy in the driest paste melts within eight seconds" (dish: Dish, seed: Seed) {
  set_time_limit(120s)
  var player = after_frenzy(dish, seed, mix: driest, tools: rough_tools)
  expect player.settles_within(8)
}

test "starting over in the middle of any frenzy leaves a calm, full dish" (dish: Dish, seed: Seed) {
  set_time_limit(120s)
  var player = after_frenzy(dish, seed)
  player.tray.obey(:start_over)
  for _ in 0..4 {
    player.wait(0.25)
    expect player.is_all_liquid() and player.grains_above(48.0) == 0
    expect Census.of(player.tray.paste).spilled == 0
  }
}

test "wiping up puts back all that was spilled, even if it's done twice" {
  set_time_limit(120s)
  var player = Player.pressing(:ladle, 25.0, 60.0)
  player.drag(25.0, 20.0, 1.0)
  player.drag(50.0, 10.0, 0.4)
  player.tray.obey(:release)
  player.wait(3.0)
  spilled = player.tray.paste.grains.count(grain => not (10.2 < grain.position.x < 71.8))
  expect spilled > 30 and Census.of(player.tray.paste).spilled == spilled

  player.tray.obey(:wipe_up)
  player.tray.obey(:wipe_up)
  player.wait(5.0)
  expect Census.of(player.tray.paste) == Census { liquid: 1680 }
}

test "starting over brings back the starting mix, in which a stroke at 20 slides and 40 jams" {
  set_time_limit(120s)
  var player = Player(mix: each(driest, wettest))
  player.tray.obey(:start_over)
  expect player.tray.paste.wetnesses == List.filled(1680, starting_mix)
  player.wait(0.5)
  var other = copy player
  expect player.stroke(20.0) == 0 and other.stroke(40.0) > 100
}

test "starting over takes the marbles out, and wiping up leaves them in" {
  var player = Player.pressing(:marble, 41.0, 10.0)
  player.tray.obey(:wipe_up)
  expect player.tray.marbles.size == 1
  player.tray.obey(:start_over)
  expect player.tray.marbles.is_empty()
}

test "starting over catches a handful that's still flying toward the table" {
  set_time_limit(120s)
  var player = Player.pressing(:palm, 25.0, 20.0)
  player.wait(1.0)
  player.drag(50.0, -10.0, 0.15)
  player.tray.obey(:release)
  player.wait(0.1)
  player.tray.obey(:start_over)
  player.wait(3.0)
  expect Census.of(player.tray.paste) == Census { liquid: 1680 }
}

test "the tools still find the surface when there's a row of marbles on the bottom" {
  set_time_limit(120s)
  var player = Player()
  for x in [32.0, 38.0, 44.0, 50.0] { player.tray.obey(:press(:marble, Vector(x, 10.0))) }
  for edit marble in player.tray.marbles { marble.body.position.y = 71.7 }
  player.wait(2.0)
  expect player.tray.marbles.all(marble => marble.body.position.y > 70.0)

  // A punch starts well above the paste, a grab just under its top, and a drop lands on it.
  player.tray.obey(:press(:fist, Vector(41.0, 20.0)))
  expect 25.0 < player.hand_position().y < 31.0
  player.tray.obey(:press(:palm, Vector(41.0, 20.0)))
  expect 56.0 < player.hand_position().y < 62.0
  player.tray.obey(:press(:dropper, Vector(41.0, 20.0)))
  paste = player.tray.paste
  expect paste.dyes.has(:pink)
  for i, dye in paste.dyes { expect dye == :mint or paste.grains[i].position.y < 60.0 }

  // A ladle that's resting in the pool has nothing to pour.
  player.tray.obey(:press(:ladle, Vector(41.0, 54.0)))
  player.wait(1.0)
  expect player.tray.hand?.tilt() == 0.0
}

test "both chores put a spill back, and only starting over takes out the coloring" {
  var tray = Tray(arranged(:small, [(Vector(5.0, 75.5), 0)]))
  tray.obey(:press(:dropper, Vector(41.0, 60.0)))
  expect Census.of(tray.paste).spilled == 1
  chore = each(Command.wipe_up, Command.start_over)
  tray.obey(chore)
  expect Census.of(tray.paste).spilled == 0 and tray.paste.dyes.has(:pink) == (chore == :wipe_up)
}

test "each drop of coloring is the next color" {
  var player = Player()
  for x in [20.0, 34.0, 48.0, 62.0] { player.tray.obey(:press(:dropper, Vector(x, 60.0))) }
  expect Dye.all.all(dye => player.tray.paste.dyes.has(dye))
}

// A large dish that has had over 100 grains flung onto the table at one side, and has settled.
fn with_spill(side: Side) -> Player {
  var player = Player(:large)
  (grab_x, throw_x) = if side == :left { (55.0, 20.0) } else { (92.0, 127.0) }
  while Census.of(player.tray.paste).spilled <= 100 {
    player.tray.obey(:press(:palm, Vector(grab_x, 20.0)))
    player.wait(0.8)
    player.drag(throw_x, 12.0, 0.15)
    player.tray.obey(:release)
    player.wait(1.5)
  }

  player.wait(3.0)
  player
}

// Adds a drop, and returns where the grains are that it colored.
fn Tray.colored_by_drop(edit self, x: F64, y: F64) -> List<Vector> {
  before = copy @paste.dyes
  @obey(:press(:dropper, Vector(x, y)))
  changed = List.filled_by(before.size, i => i).filter(i => @paste.dyes[i] != before[i])
  changed.map(i => @paste.grains[i].position)
}

test "a drop on a spill or above it colors only the spill, and one in the dish only the pool" {
  set_time_limit(120s)
  var tray = with_spill(:left).tray
  on = tray.colored_by_drop(5.0, 72.0)
  expect on.any(it => it.is_within(1.0, Vector(5.0, 72.0))) and on.all(it => it.x < 10.0)
  above = tray.colored_by_drop(5.0, 10.0)
  expect above.size > 20 and above.all(it => it.x < 10.0)
  inside = tray.colored_by_drop(12.0, 66.0)
  expect inside.size > 20 and inside.all(it => it.x > 11.0)
}

test "a drop on the bare table colors nothing, and one above the pool still colors that" {
  var tray = Player(:large).tray
  expect tray.colored_by_drop(5.0, 72.0).is_empty()
  colored = tray.colored_by_drop(70.0, 30.0)
  expect colored.size > 50 and colored.all(it => it.is_within(8.0, Vector(70.0, 54.0)))
}

fn is_in_path(place: Vector, x: F64, y: F64) -> Bool {
  (place.x - x).abs() < 1.0 and place.y > y - 1.0
}

// The large dish's walls run from x = 9.4 to 11 and from 136 to 137.6, and the table is at y = 76.
test "wherever a drop is let go, it colors the paste that it falls on, and none across the glass" {
  set_time_limit(120s)
  side = each(Side.left, Side.right)
  spilled = with_spill(side).tray
  for x in [0.0, 2.5, 5.0, 7.5, 9.0, 11.5, 14.0, 70.0, 133.0, 135.5, 138.0, 140.0, 144.5, 147.0] {
    for y in [0.0, 37.0, 55.0, 68.0, 80.0] {
      var tray = copy spilled
      colored = tray.colored_by_drop(x, y)
      expect colored.all(
        it => (11.0 < it.x < 136.0) == (11.0 < x < 136.0) and (it.x - x).abs() < 7.0
      )

      // The other side of the table may have caught a speck or two.
      is_over_paste = tray.paste.grains.any(it => is_in_path(it.position, x, y))
      expect if is_over_paste {
        colored.any(it => is_in_path(it, x, y))
      } else {
        colored.is_empty()
      }
    }
  }
}

test "a drop falls past a speck to the spill below, and beside a puddle it colors nothing" {
  places = [Vector(2.0, 30.0), Vector(2.0, 75.5), Vector(3.0, 75.5)]
  var tray = Tray(arranged(:small, places.map(place => (place, 0))))
  expect tray.colored_by_drop(6.0, 75.0).is_empty()
  expect tray.colored_by_drop(2.0, 10.0) == places[1..]
  expect tray.colored_by_drop(2.0, 30.0) == places[..1]
}

test "a dry half and a wet half even out to the starting mix, where 12 slides and 40 jams" {
  set_time_limit(120s)
  var player = Player.with_streak(each(Dish.small, Dish.large), 50, driest, wettest)
  expect not player.tray.paste.is_even()
  player.tray.obey(:even_out)
  expect player.tray.paste.wetnesses.all(wetness => wetness == starting_mix)
  var other = copy player
  expect player.stroke(12.0) == 0 and other.stroke(40.0) > 100
}

test "evening out leaves the coloring and a sunken marble as they were, and splashes nothing" {
  set_time_limit(120s)
  dish = each(Dish.small, Dish.large)
  var player = Player.with_streak(dish, 50, driest, wettest)
  player.use_tool(:dropper, dish.middle(), 62.0, seconds: 0.1)
  player.use_tool(:marble, dish.middle() + each(-15.0, 15.0), 10.0, seconds: 10.0)
  expect player.tray.marbles[0].body.position.y > 69.0 and player.tray.paste.dyes.has(:pink)

  before = copy player.tray
  player.tray.obey(:even_out)
  expect player.tray.paste.grains == before.paste.grains and player.tray.marbles == before.marbles
  for _ in 0..20 {
    player.wait(0.1)
    expect player.grains_above(48.0) == before.paste.grains.count(it => it.position.y < 48.0)
    expect player.tray.marbles[0].body.position.y > 69.0 and player.tray.paste.is_even()
  }

  expect player.tray.paste.dyes == before.paste.dyes
}

test "evening out takes in a drop in the air, and a spill only once it's wiped up" {
  paste = arranged(:small, [(Vector(5.0, 75.5), 0), (Vector(11.2, 5.0), 0)])
  var tray = Tray(streaked(paste, 2, wettest, driest))
  tray.obey(:even_out)
  expect tray.paste.wetnesses[0] == wettest and tray.paste.is_even()
  expect tray.paste.wetnesses[1..].all(wetness => wetness is 595 | 596)

  tray.obey(:wipe_up)
  expect not tray.paste.is_even()
  tray.obey(:even_out)
  expect tray.paste.wetnesses.all(wetness => wetness is 1190 | 1191)
  expect tray.paste.water() == 2_000_000
}

test "evening out is no rescue, however near the gauge is to Just right" {
  var tray = Tray { paste: streaked(Paste(:small), 1, 603_000, 600_000), has_been_runny: true }
  expect Gauge.of(tray.paste).mean == 600_001 and feats.happening(tray).is_empty()
  tray.obey(:even_out)
  expect feats.happening(tray).is_empty()
}

test "any frenzy that's evened out keeps its water, ticks nothing more, and still melts" (
  dish: Dish,
  seed: Seed,
) {
  set_time_limit(120s)
  var player = after_frenzy(dish, seed)
  (water, happening) = (player.tray.paste.water(), feats.happening(player.tray))
  player.tray.obey(:even_out)
  expect player.tray.paste.is_even() and feats.happening(player.tray) == happening
  expect player.settles_within(8) and player.tray.paste.water() == water
}
