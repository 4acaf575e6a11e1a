import ./hardness { jamming_stress }
import ./vector { Vector }

type Place = pool | air | table_top | under_corner

fn grain_at(place: Place) -> Grain {
  position = match place {
    :pool => Vector(41.0, 60.0)
    :air => Vector(41.0, -30.0)
    :table_top => Vector(5.0, 75.5)
    :under_corner => Vector(10.6, 75.5)
  }

  Grain { position }
}

fn evened(paste: [(Place, Wetness)]) -> List<Wetness> {
  var wetnesses: List<Wetness> = paste.map(it => it.1)
  even_out(edit wetnesses, paste.map(it => grain_at(it.0)), :small)
  wetnesses
}

expect evened([(:pool, 0), (:table_top, 7), (:air, 300), (:under_corner, 9)]) == [150, 7, 150, 9]
expect evened([(:table_top, 0), (:table_top, wettest)]) == [0, wettest]
expect evened([(:pool, wettest), (:pool, wettest - 1)]) == [wettest - 1, wettest]

test "water that doesn't divide is scattered, and none is lost" {
  expect evened([(:pool, 63)] + List.filled(5, (Place.pool, 0))) == [10, 11, 10, 11, 10, 11]
}

test "the paste that isn't spilled ends up at its own average" (paste: List<(Place, Wetness)>) {
  in_dish = paste.filter(it => it.0 is :pool | :air).map(it => it.1)
  grains = paste.map(it => grain_at(it.0))
  was_even = in_dish.all(a => in_dish.all(b => a - b < 2))
  expect is_even(paste.map(it => it.1), grains, :small) == was_even

  after = evened(paste)
  expect after.sum() == paste.sum(it => it.1) and is_even(after, grains, :small)
  for i, (place, was) in paste {
    if place is :pool | :air {
      expect (after[i] * in_dish.size - in_dish.sum()).abs() < in_dish.size
    } else {
      expect after[i] == was
    }
  }
}

test "one unit of water never changes the stress that jams a grain by more than a fortieth" {
  for drier in driest..wettest {
    expect 40 * (jamming_stress(drier + 1) - jamming_stress(drier)) <= jamming_stress(drier)
  }
}
