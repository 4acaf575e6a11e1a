// The forces between neighboring grains.
//
// Each pair has a bond, which resists being stretched or squeezed and remembers the load that this
// took. In liquid paste the load leaks away at once, so the bond is only a drag. In hard paste it
// stays, so the bond is a strut. That one number is the whole difference between the two.
import ./grain { Grain }
import ./hardness { Hardness }
import ./neighbors { Grid, reach }
import ./vector { Vector }

// A grain that's more crowded than this pushes its neighbors away, and one that's less pulls.
const restful_crowding = 1.25
const stiffness = 40.0
const strongest_suction = 0.4

// This keeps grains from landing on top of each other.
const shell_stiffness = 120.0
const shell_closeness = 0.52

// How firmly a bond resists, and how quickly it stops ringing. Much more of either is unstable.
const grip = 0.75
const damping = 0.15

const tensile_strength = 350.0
const slack_closeness = 0.62

// A bond that pulls this hard also takes this share of its grains' circling away in each step. The
// load is under the 4.2 that jams the driest pair, so a spin is slowed until it can keep nothing
// hard.
const taut_load = 4.0
const taut_friction = 0.002

// The share of a bond's load that leaks away in one step.
const liquid_leak = 0.18
const solid_leak = 0.004

// Liquid that bears almost no load is runnier still, so small lumps level out.
const idle_leak = 0.8

pub data Bond {
  a: u16,
  b: u16,

  // A bond across a crack can still push, but can't pull.
  is_broken: Bool = false,

  // The impulse with which it draws its grains together in each step, or parts them if negative.
  load: F64 = 0.0,

  // The share of the load that it keeps from one step to the next.
  memory: F64 = 0.0,

  // These are measured in each step. Closeness runs from 0, at the edge of reach, to 1.
  direction: Vector = Vector {},
  closeness: F64 = 0.0,
  parting_speed: F64 = 0.0,
}

// Returns a bond for each pair of neighbors, in order of `a`. Those that were bonded before keep
// their load.
pub fn relink(earlier: [Bond], grains: [Grain], hardnesses: [Hardness]) -> List<Bond> {
  grid = Grid(grains)
  var bonds = List<Bond>(), end = 0
  bonds.reserve(earlier.size + grains.size)
  for a, grain in grains {
    start = end
    while end < earlier.size and earlier[end].a == a { end += 1 }
    known = earlier[start..end]
    grid.each_near(grain.position, b => {
      if b <= a { return }
      bond = known.first_where(bond => bond.b == b) else Bond { a: u16(a), b: u16(b) }
      is_broken = bond.is_broken and stays_broken(hardnesses[a], hardnesses[b])
      bonds.push(Bond { ..bond, is_broken, memory: bond.memory_at(hardnesses[a], hardnesses[b]) })
    })
  }

  bonds
}

// A crack heals once either side is soft enough to flow into it.
pub fn stays_broken(a: Hardness, b: Hardness) -> Bool { min(a, b) >= 300 }

fn Bond.memory_at(self, a: Hardness, b: Hardness) -> F64 {
  // Even the hardest paste leaks.
  claim if @load.abs() <= 1e9 { 0.0 <= result <= 0.997 }

  softness = 1.0 - (hardness.fraction(a) + hardness.fraction(b)) / 2.0
  leak = liquid_leak + idle_leak / (1.0 + 5.0 * @load * @load)
  1.0 - solid_leak - leak * softness * softness * softness
}

// Takes one step's forces, and changes the grains' velocities by them.
pub fn exert(edit bonds: [Bond], edit grains: [Grain]) {
  for edit grain in grains { grain.crowding = 0.0 }
  for edit bond in bonds {
    bond.measure(grains[bond.a], grains[bond.b])
    grains[bond.a].crowding += bond.closeness * bond.closeness
    grains[bond.b].crowding += bond.closeness * bond.closeness
  }

  for edit bond in bonds {
    crowding = (grains[bond.a].crowding + grains[bond.b].crowding) / 2.0
    impulse = bond.direction * (bond.resist(crowding) - bond.pressure(crowding))
    grains[bond.a].velocity += impulse
    grains[bond.b].velocity -= impulse
    if bond.load > taut_load { bond.brake(edit grains) }
  }
}

// Grains that circle each other move in straight steps, which their bond takes for stretching. So a
// crumb that spins fast enough pulls itself tighter and spins faster. Without this, nothing would
// slow it, and it would stay hard with no hand on it.
fn Bond.brake(self, edit grains: [Grain]) {
  across = @direction.perpendicular()
  drag = across * ((grains[@b].velocity - grains[@a].velocity).dot(across) * taut_friction)
  grains[@a].velocity += drag
  grains[@b].velocity -= drag
}

inline fn Bond.measure(edit self, a: Grain, b: Grain) {
  gap = b.position - a.position
  @direction = gap.direction()
  @closeness = at_least(0.0, 1.0 - gap.dot(@direction) * (1.0 / reach))
  @parting_speed = (b.velocity - a.velocity).dot(@direction)
}

inline fn Bond.pressure(self, crowding: F64) -> F64 {
  squeeze = at_least(-strongest_suction, (crowding - restful_crowding) * stiffness)
  squeeze * @closeness + at_least(0.0, @closeness - shell_closeness) * shell_stiffness
}

// Adds this step's strain to the load, and returns the pull that results.
inline fn Bond.resist(edit self, crowding: F64) -> F64 {
  // Only a change in the distance between the grains adds to a load. Without that, it leaks away.
  claim if @parting_speed == 0.0
      and 0.0 <= @memory <= 1.0
      and 0.0 <= @closeness <= 1.0
      and old @load.abs() <= 1e9 {
    @load.abs() <= (old @load * @memory).abs()
  }

  claim if @is_broken { @load <= 0.0 }

  // A crowded grain has more bonds, which would shake it apart if each didn't grip less.
  strain = @parting_speed * @closeness * grip / at_least(restful_crowding, crowding)
  @load = at_most(@strongest_pull(), @load * @memory + strain)
  @load + strain * damping
}

// A bond lets up as its grains come close. Otherwise it would pull them through each other, again
// and again, and the paste would boil.
inline fn Bond.strongest_pull(self) -> F64 {
  if @is_broken {
    0.0
  } else {
    at_least(0.0, slack_closeness - @closeness) * tensile_strength
  }
}

// `max` and `min` also look for NaN, which makes the whole simulation a tenth slower.
fn at_least(least: F64, x: F64) -> F64 {
  if x > least { x } else { least }
}

fn at_most(most: F64, x: F64) -> F64 {
  if x < most { x } else { most }
}
