// The water that a grain carries. It's counted in whole units, so that none is lost to rounding.

pub const driest = 0
pub const starting_mix = 500_000
pub const wettest = 1_000_000

pub type Wetness = Int where driest <= it <= wettest

// The wetness as a number from -1 to 1, where the starting mix is 0.
pub fn dampness(wetness: Wetness) -> F64 {
  F64(wetness - starting_mix) / F64(wettest - starting_mix)
}
