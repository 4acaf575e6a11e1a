// How wet the paste is, as the page shows it.
import ../physics/evening { are_alike }
import ../physics/paste { Paste }
import ../physics/wetness { Wetness }

// Each has a fifth of the gauge.
pub table Reading | word: Str {
  dry             | "Dry"
  thick           | "Thick"
  just_right      | "Just right"
  thin            | "Thin"
  runny           | "Runny"
}

pub table reading_of(wetness: Wetness) -> Reading {
  0..=199_999       => :dry
  200_000..=399_999 => :thick
  400_000..=600_000 => :just_right
  600_001..=800_000 => :thin
  else              => :runny
}

pub data Gauge { driest: Wetness, mean: Wetness, wettest: Wetness }

// Every grain counts, spilled or not. The mean is rounded down.
pub fn Gauge.of(paste: Paste) -> Gauge {
  claim result.mean == paste.wetnesses.sum() / paste.grains.size
  claim paste.wetnesses.has(result.driest) and paste.wetnesses.has(result.wettest)
  claim every wetness in paste.wetnesses { result.driest <= wetness <= result.wettest }

  Gauge {
    driest: paste.wetnesses.min() else panic("there's no paste"),
    mean: paste.water() / paste.grains.size,
    wettest: paste.wetnesses.max() else panic("there's no paste"),
  }
}

pub fn Gauge.reading(self) -> Reading { reading_of(@mean) }

// The odd units that evening out leaves aren't a range, even if they fall between two words.
pub fn Gauge.range_in_words(self) -> Text? {
  (from, to) = (reading_of(@driest), reading_of(@wettest))
  if from == to or are_alike(@driest, @wettest) { return none }
  "From {from.word} to {to.word}"
}

// With nothing spilled, a press of Even it out leaves no bar and no line.
pub proof fn even_paste_has_no_range(paste: Paste) {
  require paste.is_even()
    and every grain in paste.grains { not paste.dish.is_spilled(grain.position) }
  claim Gauge.of(paste).wettest - Gauge.of(paste).driest <= 1
  claim Gauge.of(paste).range_in_words() is none
}
