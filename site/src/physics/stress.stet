// How hard a grain is being sheared by the loads on it.
import ./bonds { Bond }
import ./vector { Vector }

// This turns impulses into the units that hardness.stet uses.
const scale = 10.0

// The part of the stress tensor that changes a grain's shape. An even squeeze from all sides adds
// nothing to it, so deep paste doesn't jam under the weight of the rest.
pub data Stress { upright: F64 = 0.0, diagonal: F64 = 0.0 }
pub Stress is vector

// The stress of a pull along this direction, or of a push if `load` is negative.
pub fn Stress.along(direction: Vector, load: F64) -> Stress {
  (x, y) = (direction.x, direction.y)
  Stress { upright: x * x - y * y, diagonal: 2.0 * x * y } * (load * scale)
}

pub fn Stress.amount(self) -> u16 {
  u16(Vector(@upright, @diagonal).length().to_int_clamped(0, 65535))
}

// The line along which the grain is squeezed most.
pub fn Stress.squeeze_direction(self) -> Vector {
  Vector.at_angle(@diagonal.atan2(@upright) / 2.0).perpendicular()
}

// Works out the stress on each grain afresh. The load on one grain is mostly luck, so this takes
// the mean over the small patch that it makes with its neighbors.
pub fn measure(bonds: [Bond], edit stresses: [Stress]) {
  own = on_single_grains(bonds, stresses.size)
  var patch_sizes = List.filled(own.size, 1.0)
  stresses.copy_from(own)
  for bond in bonds {
    stresses[bond.a] += own[bond.b]
    stresses[bond.b] += own[bond.a]
    patch_sizes[bond.a] += 1.0
    patch_sizes[bond.b] += 1.0
  }

  for i, size in patch_sizes { stresses[i] /= size }
}

fn on_single_grains(bonds: [Bond], grain_count: Int) -> List<Stress> {
  var stresses = List.filled(grain_count, Stress {})
  for bond in bonds {
    stress = Stress.along(bond.direction, bond.load)
    stresses[bond.a] += stress
    stresses[bond.b] += stress
  }

  stresses
}
