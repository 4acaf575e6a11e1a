// Accounts for every grain, as the page shows it.
import ../physics/hardness { is_solid }
import ../physics/paste { Paste, grain_count }

// A grain that's spilled counts only as that, however hard it is.
pub data Census { liquid: Int = 0, solid: Int = 0, spilled: Int = 0 }

pub fn Census.of(paste: Paste) -> Census {
  claim result.liquid + result.solid + result.spilled == grain_count(paste.dish)
  claim result.spilled == paste.grains.count(grain => paste.dish.is_spilled(grain.position))
  claim result.solid == range_list(0, paste.grains.size).count(i => is_solid_in_dish(paste, i))

  var liquid = 0, solid = 0, spilled = 0
  for i, grain in paste.grains {
    invariant liquid + solid + spilled == i
    invariant spilled == paste.grains[..i].count(it => paste.dish.is_spilled(it.position))
    invariant solid == range_list(0, i).count(it => is_solid_in_dish(paste, it))

    if paste.dish.is_spilled(grain.position) {
      spilled += 1
    } else if is_solid(paste.hardnesses[i]) {
      solid += 1
    } else {
      liquid += 1
    }
  }

  Census { liquid, solid, spilled }
}

spec fn is_solid_in_dish(paste: Paste, i: Int) -> Bool {
  0 <= i < paste.grains.size
    and not paste.dish.is_spilled(paste.grains[i].position)
    and is_solid(paste.hardnesses[i])
}

pub fn Census.total(self) -> Int { @liquid + @solid + @spilled }
