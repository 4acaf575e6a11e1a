import ../physics/dish { Dish }
import ../physics/paste { arranged, mixed, streaked }
import ../physics/vector { Vector }
import ./feats
import ./helpers { Player }

test "the gauge counts a spilled grain like any other" {
  var paste = arranged(:small, [(Vector(5.0, 75.5), 0)])
  expect Gauge.of(paste) == Gauge { driest: 500_000, mean: 500_000, wettest: 500_000 }
  paste.soak(Vector(5.0, 70.0), 76.0, -168_000)
  expect Gauge.of(paste) == Gauge { driest: 332_000, mean: 499_900, wettest: 500_000 }
}

test "the five words share the gauge evenly, with the starting mix in the middle" {
  means: List<Wetness> = [0, 199_999, 200_000, 399_999, 400_000, 600_000, 600_001, 800_000, 800_001]
  expect means.map(mean => reading_of(mean).word).join(", ")
    == "Dry, Dry, Thick, Thick, Just right, Just right, Thin, Thin, Runny"
}

fn words_for(driest: Wetness, wettest: Wetness) -> Text? {
  Gauge { driest, mean: driest, wettest }.range_in_words()
}

test words_for {
  0, 1_000_000     => "From Dry to Runny"
  399_000, 600_001 => "From Thick to Thin"
  599_999, 600_001 => "From Just right to Thin"
  400_000, 600_000 => none
  500_000, 500_000 => none
}

test "paste that's all at the starting mix or at a limit has no range, and nothing to even out" {
  paste = mixed(each(Dish.small, Dish.large), each(0, 500_000, 1_000_000))
  expect paste.is_even() and Gauge.of(paste).range_in_words() is none
}

test "evening out keeps the gauge's word, ends its range, and ticks nothing" {
  (percent, left, rest, word, range) = each(
    (50, 0, 1_000_000, "Just right", "From Dry to Runny"),
    (25, 1_000_000, 500_000, "Thin", "From Just right to Runny"),
  )
  var tray = Player.with_streak(each(Dish.small, Dish.large), percent, left, rest).tray
  before = Gauge.of(tray.paste)
  expect before.reading().word == word and before.range_in_words() == range

  tray.obey(:even_out)
  after = Gauge.of(tray.paste)
  expect after.reading().word == word and after.range_in_words() is none
  expect after.driest == after.wettest and tray.paste.is_even() and feats.happening(tray).is_empty()
}

test "an average that falls between two words leaves no range" {
  var paste = streaked(mixed(:small, 0), 840, 400_000, 800_001)
  paste.even_out()
  gauge = Gauge.of(paste)
  expect gauge == Gauge { driest: 600_000, mean: 600_000, wettest: 600_001 }
  expect gauge.range_in_words() is none
}

test "a wet spill still shows in the range when there's nothing to even out" {
  paste = streaked(arranged(:small, [(Vector(5.0, 75.5), 0)]), 1, 1_000_000, 500_000)
  expect paste.is_even() and Gauge.of(paste).range_in_words() == "From Just right to Runny"
}
