// How hard a grain is being sheared by the loads on it.
import ./bonds { Bond }
import ./vector { Vector }

// This turns impulses into the units that hardness.stet uses.
const scale = 7.5

// The part of the stress tensor that changes a grain's shape. An even squeeze from all sides adds
// nothing to it, so deep paste doesn't jam under the weight of the rest.
pub data Stress { upright: F64 = 0.0, diagonal: F64 = 0.0 }
pub Stress is vector

// The stress of a pull along this direction, or of a push if `load` is negative.
pub fn Stress.along(direction: Vector, load: F64) -> Stress {
  (x, y) = (direction.x, direction.y)
  Stress { upright: x * x - y * y, diagonal: 2.0 * x * y } * (load * scale)
}

pub fn Stress.amount(self) -> u16 {
  u16(Vector(@upright, @diagonal).length().to_int_clamped(0, 65535))
}

// Works out each grain's stress afresh, from the loads on its own bonds.
pub fn measure(bonds: [Bond], edit stresses: [Stress]) {
  stresses.fill(Stress {})
  for bond in bonds {
    stress = Stress.along(bond.direction, bond.load)
    stresses[bond.a] += stress
    stresses[bond.b] += stress
  }
}
