// The rule that makes the paste what it is: stress jams a grain, and calm frees it again.
import ./wetness { Wetness, driest, starting_mix, wettest }

// Stress is measured so that a grain of the starting mix can bear this much and still flow.
const starting_jamming_stress = 100

// Much below this, a gentle finger would jam the driest paste. Much above, a middling one wouldn't.
const driest_jamming_stress = 42

// No stress is ever over this.
const greatest_stress = 65535

pub const fully_hard = 1000

// From here up, a grain counts as solid, and can crack.
const solid_from = 600

// The paste jams in a blink, and takes most of a second to melt.
const rise_per_tick = 250
const fall_per_tick = 10

pub type Hardness = Int where 0 <= it <= fully_hard

pub fn is_solid(hardness: Hardness) -> Bool { hardness >= solid_from }

// The hardness as a number from 0 to 1.
pub fn fraction(hardness: Hardness) -> F64 { F64(hardness) / F64(fully_hard) }

// The most stress that a grain can bear and still flow. Past the starting mix, it doubles each time
// that the grain gets halfway to the wettest, where no stress is enough.
pub fn jamming_stress(wetness: Wetness) -> Int {
  claim 42 <= result <= 65535
  claim if wetness == starting_mix { result == 100 }

  if wetness < starting_mix {
    rise = starting_jamming_stress - driest_jamming_stress
    return driest_jamming_stress + rise * (wetness - driest) / (starting_mix - driest)
  }

  room = wettest - wetness
  if room == 0 { return greatest_stress }
  min(greatest_stress, starting_jamming_stress * (wettest - starting_mix) / room)
}

// The hardness that a grain settles at, if this stress lasts. It's fully hard at 11/6 of what it
// can bear. Dry paste starts to harden sooner, but needs as much stress as the starting mix to
// finish, or a marble's weight would lock the film of paste under it for many seconds.
pub fn sustained_by(stress: u16, wetness: Wetness) -> Hardness {
  bearable = jamming_stress(wetness)
  if stress <= bearable { return 0 }
  sixths_to_finish = 11 * max(bearable, starting_jamming_stress) - 6 * bearable
  min(fully_hard, 6 * (Int(stress) - bearable) * fully_hard / sixths_to_finish)
}

// A grain's hardness after it has been under this stress for one tick.
pub fn after_tick(hardness: Hardness, stress: u16, wetness: Wetness) -> Hardness {
  // Only stress hardens a grain, and enough of it always does.
  claim if result > hardness { stress > jamming_stress(wetness) }
  claim if stress >= max(200, 2 * jamming_stress(wetness)) {
    result > hardness or result == fully_hard
  }

  // Without that stress, it always softens. The wettest paste does so under any stress.
  claim if stress <= jamming_stress(wetness) { result < hardness or result == 0 }
  claim if wetness == wettest { result < hardness or result == 0 }

  sustained_by(stress, wetness).clamp(hardness - fall_per_tick, hardness + rise_per_tick)
}

// More stress never leaves a grain softer than less would have.
pub proof fn harder_blows_harden_more(
  hardness: Hardness,
  light: u16,
  heavy: u16,
  wetness: Wetness,
) {
  claim if light <= heavy {
    after_tick(hardness, light, wetness) <= after_tick(hardness, heavy, wetness)
  }
}

// More water never leaves a grain harder than less would have.
pub proof fn wetter_is_never_harder(hardness: Hardness, stress: u16, dry: Wetness, wet: Wetness) {
  require dry <= wet
  claim jamming_stress(dry) <= jamming_stress(wet)
  claim after_tick(hardness, stress, wet) <= after_tick(hardness, stress, dry)
}

// What a grain is under in one tick. Its wetness may change from each tick to the next.
pub data Conditions { stress: u16, wetness: Wetness }

spec fn after_ticks(hardness: Hardness, ticks: [Conditions]) -> Hardness {
  tick = ticks.first() else return hardness
  after_ticks(after_tick(hardness, tick.stress, tick.wetness), ticks[1..])
}

// However hard or dry a grain was, a hundred calm ticks in a row leave it wholly liquid.
pub proof fn calm_always_melts(hardness: Hardness, ticks: [Conditions]) {
  require every tick in ticks { tick.stress <= jamming_stress(tick.wetness) }
  claim after_ticks(hardness, ticks) == max(0, hardness - fall_per_tick * ticks.size)
  claim if ticks.size >= 100 { after_ticks(hardness, ticks) == 0 }

  if ticks.size > 0 {
    calm_always_melts(after_tick(hardness, ticks[0].stress, ticks[0].wetness), ticks[1..])
  }
}
