// The marks on the paste that are too fine for its shading, and are drawn over it.
import ../physics/bonds { stays_broken }
import ../physics/cracks { Crack }
import ../physics/hardness
import ../physics/paste { Paste }
import ../physics/vector { Vector }

// Joints that have drifted further apart than this are no longer one crack to look at.
const longest_split = 4.5

// One straight piece of a crack.
pub data Split { from: Vector, to: Vector, width: F64 }

pub fn splits(paste: Paste) -> List<Split> {
  paste.cracks.all.flat_map(crack => splits_along(crack, paste))
}

// A crack tapers to its tip, and closes as the paste around it softens.
fn splits_along(crack: Crack, paste: Paste) -> List<Split> {
  var found = List<Split>()
  for i in 1..crack.joints.size {
    joint = crack.joints[i]
    (from, to) = (crack.joints[i - 1].place(paste.grains), joint.place(paste.grains))
    (a, b) = (paste.hardnesses[joint.a], paste.hardnesses[joint.b])
    if not stays_broken(a, b) or not from.is_within(longest_split, to) { continue }
    taper = min(0.6, 0.08 + 0.075 * F64(crack.joints.size - i))
    found.push(Split { from, to, width: taper * hardness.fraction(min(a, b)) })
  }

  found
}

pub data Bubble { center: Vector, radius: F64 }

// A few grains carry a tiny bubble, which shows how plain paste is flowing.
pub fn bubbles(paste: Paste) -> List<Bubble> {
  var found = List<Bubble>(), i = 0
  while i < paste.grains.size {
    radius = (0.2 + 0.07 * F64(i % 5)) * (1.0 - hardness.fraction(paste.hardnesses[i]))
    found.push(Bubble { center: paste.grains[i].position, radius })
    i += 11 + found.size * found.size * 31 % 67
  }

  found
}
