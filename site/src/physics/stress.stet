// How hard a grain is being sheared by the loads on it.
import ./bonds { Bond }
import ./vector { Vector }

// This turns impulses into the units that hardness.stet uses.
const scale = 10.0

// The part of the stress tensor that changes a grain's shape. An even squeeze from all sides adds
// nothing to it, so deep paste doesn't jam under the weight of the rest.
pub data Stress { upright: F64 = 0.0, diagonal: F64 = 0.0 }
pub Stress is vector

// The stress of a pull along this direction, or of a push if `load` is negative.
pub fn Stress.along(direction: Vector, load: F64) -> Stress {
  (x, y) = (direction.x, direction.y)
  Stress { upright: x * x - y * y, diagonal: 2.0 * x * y } * (load * scale)
}

pub fn Stress.amount(self) -> u16 {
  u16(Vector(@upright, @diagonal).length().to_int_clamped(0, 65535))
}

// The line along which the grain is squeezed most.
pub fn Stress.squeeze_direction(self) -> Vector {
  Vector.at_angle(@diagonal.atan2(@upright) / 2.0).perpendicular()
}

// Works out the stress on each grain afresh. The load on one grain is mostly luck, so this takes
// the mean over the small patch that it makes with its neighbors.
pub fn measure(bonds: [Bond], edit stresses: [Stress]) {
  claim every i, stress in stresses { identical(stress, from_loads(bonds, i)) }

  own = on_single_grains(bonds, stresses.size)
  var patch_sizes = List.filled(own.size, 1.0)
  stresses.copy_from(own)
  for done, bond in bonds {
    invariant every i, stress in stresses { identical(stress, patch_total(bonds, done, i)) }
    invariant every i, size in patch_sizes { identical(size, patch_size(bonds, done, i)) }

    stresses[bond.a] += own[bond.b]
    stresses[bond.b] += own[bond.a]
    patch_sizes[bond.a] += 1.0
    patch_sizes[bond.b] += 1.0
  }

  for i, size in patch_sizes { stresses[i] /= size }
}

fn on_single_grains(bonds: [Bond], grain_count: Int) -> List<Stress> {
  claim result.size == grain_count
  claim every i, stress in result { identical(stress, own_stress(bonds, bonds.size, i)) }

  var stresses = List.filled(grain_count, Stress {})
  for bond in bonds {
    stress = Stress.along(bond.direction, bond.load)
    stresses[bond.a] += stress
    stresses[bond.b] += stress
  }

  stresses
}

// What the stress on one grain is. It reads each bond's ends, load and direction, and nothing else.
pub spec fn from_loads(bonds: [Bond], grain: Int) -> Stress {
  claim if bonds.is_empty() { identical(result, Stress {}) }

  patch_total(bonds, bonds.size, grain) / patch_size(bonds, bonds.size, grain)
}

// These three go over the first `count` bonds. They add in order, since a sum of floats rounds.
spec fn own_stress(bonds: [Bond], count: Int, grain: Int) -> Stress {
  if not (0 < count <= bonds.size) { return Stress {} }
  bond = bonds[count - 1]
  earlier = own_stress(bonds, count - 1, grain)
  with_a = if bond.a == grain { earlier + Stress.along(bond.direction, bond.load) } else { earlier }
  if bond.b == grain { with_a + Stress.along(bond.direction, bond.load) } else { with_a }
}

spec fn patch_total(bonds: [Bond], count: Int, grain: Int) -> Stress {
  if not (0 < count <= bonds.size) { return own_stress(bonds, bonds.size, grain) }
  bond = bonds[count - 1]
  earlier = patch_total(bonds, count - 1, grain)
  with_a = if bond.a == grain { earlier + own_stress(bonds, bonds.size, bond.b) } else { earlier }
  if bond.b == grain { with_a + own_stress(bonds, bonds.size, bond.a) } else { with_a }
}

spec fn patch_size(bonds: [Bond], count: Int, grain: Int) -> F64 {
  if not (0 < count <= bonds.size) { return 1.0 }
  bond = bonds[count - 1]
  earlier = patch_size(bonds, count - 1, grain)
  with_a = if bond.a == grain { earlier + 1.0 } else { earlier }
  if bond.b == grain { with_a + 1.0 } else { with_a }
}

spec fn bears_no_load(bonds: [Bond], grain: Int) -> Bool {
  every bond in bonds { bond.load == 0.0 or (bond.a != grain and bond.b != grain) }
}

// Whether there's no load on a grain, nor on any grain that it's bonded to.
pub spec fn is_unloaded(bonds: [Bond], grain: Int) -> Bool {
  bears_no_load(bonds, grain) and every bond in bonds {
    (bond.a != grain or bears_no_load(bonds, bond.b))
      and (bond.b != grain or bears_no_load(bonds, bond.a))
  }
}

// Paste that bears no load has no stress, however loaded the rest of it is.
pub proof fn no_load_means_no_stress(bonds: [Bond], grain: Int) {
  require is_unloaded(bonds, grain)
  claim from_loads(bonds, grain).amount() == 0

  unloaded_patch_is_nil(bonds, bonds.size, grain)
  nil_stays_nil(patch_total(bonds, bonds.size, grain), patch_size(bonds, bonds.size, grain))
}

// A direction that isn't finite would give NaN, which also counts as no stress.
spec fn is_nil(stress: Stress) -> Bool {
  not (stress.upright.abs() > 0.0) and not (stress.diagonal.abs() > 0.0)
}

proof fn nil_stays_nil(stress: Stress, divisor: F64) {
  require is_nil(stress)
  claim (stress / divisor).amount() == 0

  mean = stress / divisor
  prove is_nil(mean)
}

proof fn unloaded_grain_is_nil(bonds: [Bond], count: Int, grain: Int) {
  require bears_no_load(bonds, grain)
  claim is_nil(own_stress(bonds, count, grain))

  if 0 < count <= bonds.size { unloaded_grain_is_nil(bonds, count - 1, grain) }
}

proof fn unloaded_patch_is_nil(bonds: [Bond], count: Int, grain: Int) {
  require is_unloaded(bonds, grain)
  claim is_nil(patch_total(bonds, count, grain))

  if 0 < count <= bonds.size {
    bond = bonds[count - 1]
    unloaded_patch_is_nil(bonds, count - 1, grain)
    if bond.a == grain { unloaded_grain_is_nil(bonds, bonds.size, bond.b) }
    if bond.b == grain { unloaded_grain_is_nil(bonds, bonds.size, bond.a) }
  } else {
    unloaded_grain_is_nil(bonds, bonds.size, grain)
  }
}
