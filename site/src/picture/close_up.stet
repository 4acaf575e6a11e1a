// The paste as it really is: loose grains, and the chains in which they lean on each other.
import ../physics/dye { Dye }
import ../physics/hardness { is_solid }
import ../physics/paste { Paste }
import ../physics/vector { Vector }
import ../physics/wetness

// A bond that pushes with more than this is drawn.
const least_chain_load = 9.0

// A bead's dampness is rounded to this many shades on each side of the starting mix.
const shades = 16.0

pub data Bead { position: Vector, dye: Dye, dampness: F64 }

// Beads that look alike are next to each other, since changing a pen's color is slow.
pub data CloseUp { liquid: List<Bead>, solid: List<Vector>, chains: List<(Vector, Vector)> }

pub fn CloseUp.of(paste: Paste) -> CloseUp {
  claim result.liquid.size + result.solid.size == paste.grains.size
  claim result.solid.size == paste.solid_count()

  var liquid = List<Bead>(), solid = List<Vector>()
  for i, grain in paste.grains {
    if is_solid(paste.hardnesses[i]) {
      solid.push(grain.position)
    } else {
      dampness = (wetness.dampness(paste.wetnesses[i]) * shades).round() / shades
      liquid.push(Bead { position: grain.position, dye: paste.dyes[i], dampness })
    }
  }

  liquid.sort_by(bead => (Int(bead.dye), bead.dampness))
  chains = paste.bonds
    .filter(bond => bond.load < -least_chain_load)
    .map(bond => (paste.grains[bond.a].position, paste.grains[bond.b].position))
  CloseUp { liquid, solid, chains }
}
