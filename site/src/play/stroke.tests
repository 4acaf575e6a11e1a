import random
import ../physics/vector { Vector }
import ../physics/wetness { starting_mix, wettest }
import ./helpers { Player }

// Each run takes seconds, so there are only a few.
type Seed = Int where 0 <= it < 24

test "any one stroke from wet paste is too runny to jam exactly if nothing near it turns solid" (
  seed: Seed,
) {
  set_time_limit(120s)
  var rng = random.new(seed)
  speed = 40.0 + 110.0 * rng.float().pow(2.0)

  // The wet paste ends near x = 51. The stroke goes to and fro in it, and may then end beyond it,
  // perhaps only just as it begins to jam.
  var player = Player.with_streak(:small, 67, wettest, starting_mix)
  var places =
    List.filled_by(2 * rng.below(3), i => Vector(if i % 2 == 0 { 40.0 } else { 18.0 }, 62.0))
  places.push(Vector(40.0 + 24.0 * rng.float(), 62.0))
  var pointer = Vector(18.0, 62.0), way = List<Vector>()
  player.tray.obey(:press(:finger, pointer))
  player.wait(0.5)

  // The pointer may be reported as seldom as 15 times a second.
  ticks_per_report = 1 + rng.below(8)
  for place in places {
    while not pointer.is_within(0.001, place) {
      pointer += (place - pointer).limited_to(speed * F64(ticks_per_report) * tick_seconds)
      way.grow_by(ticks_per_report, pointer)
    }
  }

  way.grow_by(60, pointer)
  var has_jammed = false
  for place in way {
    player.tray.advance(1, place)
    if player.solid_places().any(it => it.is_within(12.0, player.hand_position())) {
      has_jammed = true
    }
  }

  expect player.tray.strokes.has_slid_through == not has_jammed
}

test "a stroke ends when the finger slows or lifts, so a later one that jams doesn't spoil it" {
  set_time_limit(120s)
  var player = Player.with_streak(:small, 67, wettest, starting_mix)
  player.tray.obey(:press(:finger, Vector(18.0, 62.0)))
  player.wait(0.5)
  player.drag(38.0, 62.0, 0.25)
  if each(true, false) {
    player.drag(41.0, 62.0, 0.25)
  } else {
    player.tray.obey(:release)
    player.tray.obey(:press(:finger, Vector(38.0, 62.0)))
  }

  player.drag(66.0, 62.0, 0.3)
  player.wait(0.2)
  expect player.tray.paste.solid_count() > 0 and player.tray.strokes.has_slid_through
}
