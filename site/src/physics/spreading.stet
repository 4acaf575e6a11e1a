// How water passes between grains that touch.
import ./bonds { Bond }
import ./grain { Grain }
import ./wetness { Wetness }

// In each tick, two grains that are right against each other pass on this many thousandths of the
// difference between them, and more for each unit of speed at which they rub.
const resting_share = 10.0
const share_per_speed = 400.0

// Grains at rest tremble about this fast, which isn't rubbing.
const trembling_speed = 0.5

// Any more than half, and the drier grain would end up the wetter.
type Thousandths = Int where 0 <= it <= 500

pub fn spread(edit wetnesses: [Wetness], bonds: [Bond], grains: [Grain]) {
  claim wetnesses.sum() == old wetnesses.sum()

  // No grain ends up wetter or drier than every grain was.
  claim every now in wetnesses {
    (any was in old wetnesses { was <= now }) and (any was in old wetnesses { was >= now })
  }

  // Paste that touches no other keeps its own.
  claim every i, now in wetnesses { is_bonded(bonds, i) or now == (old wetnesses)[i] }

  for bond in bonds {
    (a, b) = (wetnesses[bond.a], wetnesses[bond.b])
    if a == b { continue }
    speed = (grains[bond.b].velocity - grains[bond.a].velocity).length()
    rubbing = max(0.0, speed - trembling_speed)
    share = bond.closeness * (resting_share + share_per_speed * rubbing)
    passed = seepage(a, b, share.to_int_clamped(0, 500))
    wetnesses[bond.a] = a - passed
    wetnesses[bond.b] = b + passed
  }
}

pub spec fn is_bonded(bonds: [Bond], grain: Int) -> Bool {
  any bond in bonds { bond.a == grain or bond.b == grain }
}

// The water that goes from one grain to the other, which is negative if it goes back.
fn seepage(from: Wetness, to: Wetness, share: Thousandths) -> Int {
  // It goes from wetter to drier, and never so far that they change places.
  claim if from >= to { result >= 0 and from - result >= to + result }
  claim if from <= to { result <= 0 and from - result <= to + result }

  (from - to) * share / 1000
}
