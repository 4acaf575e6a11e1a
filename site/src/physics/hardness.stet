// The rule that makes the paste what it is: stress jams a grain, and calm frees it again.

// Stress is measured so that a grain can bear this much and still flow.
pub const jamming_stress = 100

pub const fully_hard = 1000

// From here up, a grain counts as solid, and can crack.
const solid_from = 600

// Each unit of stress above `jamming_stress` holds up this much hardness.
const hardness_per_stress = 12

// The paste jams in a blink, and takes most of a second to melt.
const rise_per_tick = 250
const fall_per_tick = 10

pub type Hardness = Int where 0 <= it <= fully_hard

pub fn is_solid(hardness: Hardness) -> Bool { hardness >= solid_from }

// The hardness as a number from 0 to 1.
pub fn fraction(hardness: Hardness) -> F64 { F64(hardness) / F64(fully_hard) }

// The hardness that a grain settles at, if this stress lasts.
pub fn sustained_by(stress: u16) -> Hardness {
  ((Int(stress) - jamming_stress) * hardness_per_stress).clamp(0, fully_hard)
}

// A grain's hardness after it has been under this stress for one tick.
pub fn after_tick(hardness: Hardness, stress: u16) -> Hardness {
  // Only stress hardens a grain, and enough of it always does.
  claim if result > hardness { stress > jamming_stress }
  claim if stress >= 2 * jamming_stress { result > hardness or result == fully_hard }

  // Without that stress, it always softens.
  claim if stress <= jamming_stress { result < hardness or result == 0 }

  sustained_by(stress).clamp(hardness - fall_per_tick, hardness + rise_per_tick)
}

// More stress never leaves a grain softer than less would have.
pub proof fn harder_blows_harden_more(hardness: Hardness, light: u16, heavy: u16) {
  claim if light <= heavy { after_tick(hardness, light) <= after_tick(hardness, heavy) }
}

spec fn after_ticks(hardness: Hardness, stresses: [u16]) -> Hardness {
  stress = stresses.first() else return hardness
  after_ticks(after_tick(hardness, stress), stresses[1..])
}

// However hard a grain was, a hundred calm ticks in a row leave it wholly liquid.
pub proof fn calm_always_melts(hardness: Hardness, stresses: [u16]) {
  require every stress in stresses { stress <= jamming_stress }
  claim after_ticks(hardness, stresses) == max(0, hardness - fall_per_tick * stresses.size)
  claim if stresses.size >= 100 { after_ticks(hardness, stresses) == 0 }

  if stresses.size > 0 {
    calm_always_melts(after_tick(hardness, stresses[0]), stresses[1..])
  }
}
