import ./vector { Vector }
import ./wetness { driest, wettest }

// Two grains that touch, and a third that's alone, after one tick.
fn after_touching(wetnesses: [Wetness], rubbing: F64) -> List<Wetness> {
  var grains = List.filled(3, Grain { position: Vector {}, velocity: Vector(50.0, 0.0) })
  grains[1].velocity.y = rubbing
  var after: List<Wetness> = copy wetnesses
  spread(edit after, [Bond { a: 0, b: 1, closeness: 0.5 }], grains)
  after
}

test "water goes from the wetter grain to the drier, slowly unless they rub" {
  expect after_touching([wettest, driest, 7], 0.0) == [995_000, 5000, 7]
  expect after_touching([driest, wettest, 7], 0.0) == [5000, 995_000, 7]
  expect after_touching([wettest, driest, 7], -1.5) == [795_000, 205_000, 7]
}

test "the hardest rubbing only evens two grains out" {
  expect after_touching([wettest, driest, 7], 520.0) == [500_000, 500_000, 7]
}
