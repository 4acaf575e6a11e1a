// Evens out the water in all the paste that isn't spilled.
import ./dish { Dish }
import ./grain { Grain }
import ./wetness { Wetness, driest, wettest }

// Water comes in whole units, so paste can't always be made any more even than this.
pub fn are_alike(a: Wetness, b: Wetness) -> Bool { (a - b).abs() <= 1 }

pub fn is_even(wetnesses: [Wetness], grains: [Grain], dish: Dish) -> Bool {
  require wetnesses.size == grains.size
  claim result == every i, a in grains {
    every j, b in grains {
      dish.is_spilled(a.position) or dish.is_spilled(b.position) or wetnesses[i] <= wetnesses[j] + 1
    }
  }

  var least: Wetness = wettest, most: Wetness = driest
  for i, grain in grains {
    invariant most <= least + 1
    invariant every j in 0..i {
      dish.is_spilled(grains[j].position) or least <= wetnesses[j] <= most
    }

    if dish.is_spilled(grain.position) { continue }
    least = min(least, wetnesses[i])
    most = max(most, wetnesses[i])
    if not are_alike(least, most) { return false }
  }

  true
}

pub fn even_out(edit wetnesses: [Wetness], grains: [Grain], dish: Dish) {
  require wetnesses.size == grains.size
  claim wetnesses.sum() == old wetnesses.sum()
  claim is_even(wetnesses, grains, dish)
  claim every i, grain in grains {
    if dish.is_spilled(grain.position) { wetnesses[i] == (old wetnesses)[i] }
  }

  spec was = wetnesses
  var count = 0, water = 0
  for i, grain in grains {
    invariant count == count_in_dish(grains[..i], dish)
    invariant water == water_in_dish(was, grains[..i], dish) and water >= 0

    if dish.is_spilled(grain.position) { continue }
    count += 1
    water += wetnesses[i]
  }

  // What's lost to rounding is carried on to the next grain, so the odd units end up scattered, and
  // not in a streak of their own.
  var carry = 0
  for i, grain in grains {
    invariant carry >= 0 and (carry < count or carry == 0)
    invariant every j in 0..i {
      dish.is_spilled(grains[j].position) or 0 <= wetnesses[j] - water / count <= 1
    }

    // What has been handed out and what's carried come to the average for each grain so far.
    invariant (wetnesses.sum() - was.sum() + water_in_dish(was, grains[..i], dish)) * count + carry
      == water * count_in_dish(grains[..i], dish)
    invariant if count == 0 { wetnesses.sum() == was.sum() }

    if dish.is_spilled(grain.position) { continue }
    wetnesses[i] = (water + carry) / count
    carry = (water + carry) % count
  }
}

spec fn count_in_dish(grains: [Grain], dish: Dish) -> Int {
  grains.count(grain => not dish.is_spilled(grain.position))
}

spec fn water_in_dish(wetnesses: [Wetness], grains: [Grain], dish: Dish) -> Int {
  if grains.is_empty() or grains.size > wetnesses.size { return 0 }
  last = grains.size - 1
  water_in_dish(wetnesses, grains[..last], dish)
    + if dish.is_spilled(grains[last].position) { 0 } else { wetnesses[last] }
}
