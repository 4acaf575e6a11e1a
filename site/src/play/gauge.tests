import ../physics/paste { arranged }
import ../physics/vector { Vector }

test "the gauge counts a spilled grain like any other" {
  var paste = arranged(:small, [(Vector(5.0, 75.5), 0)])
  expect Gauge.of(paste) == Gauge { driest: 500_000, mean: 500_000, wettest: 500_000 }
  paste.soak(Vector(5.0, 70.0), 76.0, -168_000)
  expect Gauge.of(paste) == Gauge { driest: 332_000, mean: 499_900, wettest: 500_000 }
}

test "the five words share the gauge evenly, with the starting mix in the middle" {
  means: List<Wetness> = [0, 199_999, 200_000, 399_999, 400_000, 600_000, 600_001, 800_000, 800_001]
  expect means.map(mean => reading_of(mean).word).join(", ")
    == "Dry, Dry, Thick, Thick, Just right, Just right, Thin, Thin, Runny"
}
