// Fresh paste whose first few grains have been given these places and hardnesses.
pub fn arranged(dish: Dish, changes: [(Vector, Hardness)]) -> Paste {
  var paste = Paste(dish)
  for i, (position, hardness) in changes {
    paste.grains[i].position = position
    paste.hardnesses[i] = hardness
  }

  paste
}

// Fresh paste whose every grain is this wet.
pub fn mixed(dish: Dish, wetness: Wetness) -> Paste {
  var paste = Paste(dish)
  paste.wetnesses.fill(wetness)
  paste
}

// The same paste, with one wetness in this many of its leftmost grains, and another in the rest.
pub fn streaked(take paste: Paste, count: Int, left: Wetness, rest: Wetness) -> Paste {
  from_left = List.filled_by(paste.grains.size, i => i).sorted_by(i => paste.grains[i].position.x)
  for rank, i in from_left {
    paste.wetnesses[i] = if rank < count { left } else { rest }
  }

  paste
}

fn Paste.rest(edit self, ticks: Int) {
  var nothing = List<Body>()
  for _ in 0..ticks { @tick(edit nothing) }
}

// Drives a heavy disc straight down the middle, until it's about eight grains deep.
fn poked(speed: F64) -> Paste {
  var paste = Paste(:small)
  paste.rest(60)
  var discs = [
    Body { position: Vector(41.0, 47.0), velocity: Vector(0.0, speed), radius: 3.5, mass: 1e9 },
  ]
  while discs[0].position.y < 55.0 { paste.tick(edit discs) }
  paste
}

test "fresh paste lies level and liquid in its dish" {
  var paste = Paste(each(Dish.small, Dish.large))
  for _ in 0..120 {
    paste.rest(1)
    expect paste.solid_count() == 0
  }

  expect paste.grains.size == if paste.dish == :small { 1680 } else { 3500 }
  expect paste.hardnesses.all(hardness => hardness == 0)
  expect paste.grains.all(
    grain => not paste.dish.is_spilled(grain.position) and grain.position.y > 49.0
  )
}

test "a slow poke leaves the paste liquid" {
  expect poked(10.0).hardnesses.all(hardness => hardness == 0)
}

test "a fast poke jams a patch ahead of it, and not the paste by the walls" {
  paste = poked(120.0)
  for i, grain in paste.grains {
    if grain.position.is_within(3.0, Vector(41.0, 63.0)) {
      expect hardness.is_solid(paste.hardnesses[i])
    }

    if grain.position.is_within(5.0, Vector(14.0, 54.0)) { expect paste.hardnesses[i] == 0 }
  }

  expect paste.solid_count() > 150
}

test "a jammed patch melts away completely when it's left alone" {
  var paste = poked(120.0)
  paste.rest(360)
  expect paste.hardnesses.all(hardness => hardness == 0)
}

test "a grain that's torn from a jammed patch has no stress, and melts at any speed" {
  var paste = poked(120.0)
  torn = paste.stresses.find_where(stress => stress.amount() > 500) else panic("none is stressed")
  paste.grains[torn].position = Vector(41.0, 10.0)
  paste.grains[torn].velocity = each(Vector {}, Vector(30.0, 0.0), Vector(0.0, -250.0))
  paste.hardnesses[torn] = 1000
  for ticks in 1..=30 {
    paste.rest(1)
    expect paste.stresses[torn].amount() == 0 and paste.hardnesses[torn] == 1000 - 10 * ticks
  }
}

test "paste that flies in one piece isn't jammed by its speed" {
  var paste = Paste(:small)
  speed = each(-200.0, 200.0)
  for edit grain in paste.grains {
    grain.position.y -= 75.0
    grain.velocity.y = speed
  }

  for _ in 0..20 {
    paste.rest(1)
    expect paste.hardnesses.all(hardness => hardness == 0)
  }
}

// Moves grains from the top of the pool to the table, half on each side.
fn Paste.spill(edit self, count: Int) {
  for i in 0..count {
    (row, column) = (F64(i / 18), F64(i / 2 % 9))
    x = if i % 2 == 0 { 0.5 + column } else { @dish.scene_width() - 0.5 - column }
    @grains[@grains.size - 1 - i].position = Vector(x, 75.5 - 0.83 * row)
  }
}

// The table holds about 850 grains. Any more run back over the rim.
test "a spill of any size lands in the dish and melts, even with a drop still high in the air" {
  set_time_limit(120s)
  (dish, count) = each((Dish.small, 260), (Dish.small, 660), (Dish.small, 900), (Dish.large, 900))
  var paste = Paste(dish)
  paste.spill(count)
  paste.grains[0].position = Vector(paste.dish.middle(), -120.0)
  paste.wipe_up()
  paste.rest(600)

  // The drop itself is fast enough to glance off the jammed pool, and make a new spill.
  expect paste.grains[1..].all(
    grain => not dish.is_spilled(grain.position) and grain.position.y > 38.0
  )
  expect paste.hardnesses.all(hardness => hardness == 0)
}

type Heights = List<u8> where it.size <= 20

test "wiping up moves only what's spilled, and to where it overlaps nothing" (
  count: u8,
  heights: Heights,
) {
  var paste = Paste(:small)
  paste.spill(2 * Int(count))
  for i, height in heights {
    paste.grains[i].position = Vector(41.0, 10.0 - F64(height) / 4.0)
  }

  before = copy paste.grains
  paste.wipe_up()

  kept = before.size - 2 * Int(count)
  expect paste.grains[..kept] == before[..kept]
  for grain in paste.grains[kept..] {
    expect not before[..heights.size].any(other => other.position.is_within(1.85, grain.position))
    expect grain.position.y <= 0.0
  }
}

// How many ticks a hard crumb takes to melt, if it's spinning in empty space. It gets five seconds.
fn ticks_to_melt(radius: F64, spin: F64, wetness: Wetness) -> Int? {
  var grains = List<Grain>(), links = List<Bond>()
  for row in -3..=3 {
    for column in -3..=3 {
      offset = Vector(F64(column) + 0.5 * F64(row.floor_mod(2)), F64(row) * 0.87) * 0.9
      if offset.length() >= radius { continue }
      grains.push(Grain { position: offset + 40.0, velocity: offset.perpendicular() * spin })
    }
  }

  var stresses = List.filled(grains.size, Stress {})
  var hardnesses: List<Hardness> = List.filled(grains.size, 1000)
  for tick in 1..=600 {
    links = bonds.relink(links, grains, hardnesses)
    for _ in 0..steps_per_tick {
      bonds.exert(edit links, edit grains)
      for edit it in grains { it.position += it.velocity * grain.step_seconds }
    }

    stress.measure(links, edit stresses)
    respond(edit hardnesses, stresses, List.filled(grains.size, wetness))
    if hardnesses.all(hardness => hardness == 0) { return tick }
  }

  none
}

// This one used to wind itself up, and stay hard for good.
expect ticks_to_melt(1.0, 60.0, starting_mix) is not none

test "a spinning crumb melts, whatever its size, spin and wetness" (spin: i8, drawn: Wetness) {
  expect ticks_to_melt(each(1.0, 1.7, 2.0, 2.5), F64(spin), each(0, starting_mix, drawn))
    is not none
}

// The mean wetness of the grains that are between these two lines.
pub fn wetness_between(paste: Paste, left: F64, right: F64) -> Int {
  var total = 0, count = 0
  for i, grain in paste.grains {
    if not (left < grain.position.x < right) { continue }
    total += paste.wetnesses[i]
    count += 1
  }

  total / count
}

test "water seeps a little way through a pool at rest, and not through the glass" {
  var paste = Paste(:small)
  paste.spill(200)
  for i, grain in paste.grains {
    if 11.0 < grain.position.x < 41.0 { paste.wetnesses[i] = wetness.wettest }
  }

  water = paste.water()
  paste.rest(600)
  expect paste.water() == water
  expect wetness_between(paste, 41.0, 45.0) > 550_000
    and wetness_between(paste, 60.0, 71.0) < 501_000
  expect wetness_between(paste, 0.0, 10.0) == 500_000
}
