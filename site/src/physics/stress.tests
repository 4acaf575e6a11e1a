fn stresses_from(bonds: [Bond]) -> List<u16> {
  var stresses = List.filled(4, Stress { upright: 999.0 })
  measure(bonds, edit stresses)
  stresses.map(stress => stress.amount())
}

const sideways_push = Bond { a: 0, b: 1, load: -20.0, direction: Vector(1.0, 0.0) }
const downward_push = Bond { a: 0, b: 2, load: -20.0, direction: Vector(0.0, 1.0) }

test "a load stresses the two grains that bear it, and no others" {
  expect stresses_from([sideways_push]) == [200, 200, 0, 0]
}

test "an even squeeze is no stress on the grain in its middle" {
  expect stresses_from([sideways_push, downward_push]) == [0, 100, 100, 0]
}

type GrainNumber = u16 where it < 7
data Link { a: GrainNumber, b: GrainNumber, degrees: u8, load: i8 }

// The textbook's way: add up the whole tensor, and take the gap between its principal stresses.
fn plain_stress(links: [Link], grain: Int) -> F64 {
  var patch: List<Int> = [grain]
  for link in links {
    if link.a == grain { patch.push(link.b) }
    if link.b == grain { patch.push(link.a) }
  }

  var xx = 0.0, xy = 0.0, yy = 0.0
  for member in patch {
    for link in links.filter(link => link.a == member or link.b == member) {
      angle = F64(link.degrees).to_radians()
      xx += F64(link.load) * angle.cos() * angle.cos()
      xy += F64(link.load) * angle.cos() * angle.sin()
      yy += F64(link.load) * angle.sin() * angle.sin()
    }
  }

  gap = max(0.0, (xx + yy) * (xx + yy) - 4.0 * (xx * yy - xy * xy)).sqrt()
  min(10.0 * gap / F64(patch.size), 65535.0)
}

test "the stress is the mean shear on a grain and its neighbors" (drawn: List<Link>, stale: i16) {
  links = drawn.filter(link => link.a != link.b)
  bonds = links.map(link => Bond {
    a: link.a,
    b: link.b,
    load: F64(link.load),
    direction: Vector.at_angle(F64(link.degrees).to_radians()),
  })

  var stresses = List.filled(7, Stress { diagonal: F64(stale) })
  measure(bonds, edit stresses)
  for grain, stress in stresses {
    // An amount is rounded down.
    expect -0.01 < plain_stress(links, grain) - F64(stress.amount()) < 1.01
  }
}

test "a grain is squeezed most along a push, and across a pull" (degrees: u8) {
  line = Vector.at_angle(F64(degrees).to_radians())
  expect Stress.along(line, -5.0).squeeze_direction().cross(line).abs() < 1e-9
  expect Stress.along(line, 5.0).squeeze_direction().dot(line).abs() < 1e-9
}
