fn stresses_from(bonds: [Bond]) -> List<u16> {
  var stresses = List.filled(4, Stress { upright: 999.0 })
  measure(bonds, edit stresses)
  stresses.map(stress => stress.amount())
}

const sideways_push = Bond { a: 0, b: 1, load: -20.0, direction: Vector(1.0, 0.0) }
const downward_push = Bond { a: 0, b: 2, load: -20.0, direction: Vector(0.0, 1.0) }

test "a load stresses the two grains that bear it, and no others" {
  expect stresses_from([sideways_push]) == [200, 200, 0, 0]
}

test "an even squeeze is no stress on the grain in its middle" {
  expect stresses_from([sideways_push, downward_push]) == [0, 100, 100, 0]
}
