// The paste as it really is: loose grains, and the chains in which they lean on each other.
import ../physics/hardness { is_solid }
import ../physics/paste { Paste }
import ../physics/vector { Vector }

// A bond that pushes with more than this is drawn.
const least_chain_load = 9.0

pub data CloseUp { liquid: List<Vector>, solid: List<Vector>, chains: List<(Vector, Vector)> }

pub fn CloseUp.of(paste: Paste) -> CloseUp {
  claim result.liquid.size + result.solid.size == paste.grains.size
  claim result.solid.size == paste.solid_count()

  var liquid = List<Vector>(), solid = List<Vector>()
  for i, grain in paste.grains {
    if is_solid(paste.hardnesses[i]) {
      solid.push(grain.position)
    } else {
      liquid.push(grain.position)
    }
  }

  chains = paste.bonds
    .filter(bond => bond.load < -least_chain_load)
    .map(bond => (paste.grains[bond.a].position, paste.grains[bond.b].position))
  CloseUp { liquid, solid, chains }
}
