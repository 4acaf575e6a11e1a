// Cracks start where solid paste is overloaded, and run along the squeeze, as they do in plaster.
// They break the bonds that they cross, and never touch a grain.
import random
import ./bonds { Bond, stays_broken }
import ./grain { Grain }
import ./hardness { Hardness, is_solid }
import ./stress { Stress }
import ./vector { Vector }

const breaking_stress = 1000
const most_cracks = 28

// A crack relieves the paste around it, so no other starts this near.
const relief_distance = 5.0

// Each tick, a crack's tip runs this far, and veers by up to this angle.
const stride = 2.2
const most_veer = 0.75
const fork_chance = 0.16

// A tip that reaches soft paste waits this many ticks for it to jam.
const patience = 8

// A place where a crack passes between two grains. It moves with them.
pub data Joint { a: u16, b: u16 }

pub fn Joint.place(self, grains: [Grain]) -> Vector {
  (grains[@a].position + grains[@b].position) / 2.0
}

pub data Crack { joints: List<Joint>, heading: Vector, ticks_stalled: Int = 0 }

pub type Cracks { pub readonly all: List<Crack> = [], rng: random.Rng = random.new(2) }

pub fn Cracks.new() -> Cracks { Cracks {} }

pub fn Cracks.tick(
  edit self,
  edit bonds: [Bond],
  grains: [Grain],
  hardnesses: [Hardness],
  stresses: [Stress],
) {
  @all.retain(
    crack => crack.joints.any(joint => stays_broken(hardnesses[joint.a], hardnesses[joint.b]))
  )
  if @all.size < most_cracks
      and @weakest_joint(bonds, grains, hardnesses, stresses) is some(joint) {
    heading = stresses[joint.a].squeeze_direction()
    @all.extend([Crack { joints: [joint], heading }, Crack { joints: [joint], heading: -heading }])
  }

  for index in 0..@all.size {
    if @all[index].ticks_stalled < patience { @lengthen(index, edit bonds, grains, hardnesses) }
  }
}

fn Cracks.weakest_joint(
  self,
  bonds: [Bond],
  grains: [Grain],
  hardnesses: [Hardness],
  stresses: [Stress],
) -> Joint? {
  var weakest: Int? = none, most_stress = u16(breaking_stress)
  for index, grain in grains {
    if not is_solid(hardnesses[index]) or stresses[index].amount() <= most_stress { continue }
    if @is_near(grain.position, grains) { continue }
    weakest = index
    most_stress = stresses[index].amount()
  }

  index = try weakest
  bond = try bonds.first_where(bond => bond.a == index or bond.b == index)
  Joint { a: bond.a, b: bond.b }
}

fn Cracks.is_near(self, point: Vector, grains: [Grain]) -> Bool {
  @all.any(
    crack => crack.joints.any(joint => joint.place(grains).is_within(relief_distance, point))
  )
}

fn Cracks.lengthen(
  edit self,
  index: Int,
  edit bonds: [Bond],
  grains: [Grain],
  hardnesses: [Hardness],
) {
  veer = (@rng.float() * 2.0 - 1.0) * most_veer
  edit crack = @all[index]
  tip = crack.joints[crack.joints.size - 1].place(grains)
  joint = cut(edit bonds, grains, hardnesses, tip, crack.heading.turned_by(veer)) else {
    crack.ticks_stalled += 1
    return
  }

  crack.joints.push(joint)
  fork = Crack { joints: [joint], heading: crack.heading.turned_by(most_veer.copysign(veer)) }
  if @all.size < most_cracks and @rng.float() < fork_chance { @all.push(fork) }
}

// Breaks the solid bonds that lie across one stride from `tip`, and returns the furthest of them.
fn cut(
  edit bonds: [Bond],
  grains: [Grain],
  hardnesses: [Hardness],
  tip: Vector,
  heading: Vector,
) -> Joint? {
  var furthest: Joint? = none, most_progress = 0.0
  for edit bond in bonds {
    if bond.is_broken or not is_solid(min(hardnesses[bond.a], hardnesses[bond.b])) { continue }
    (a, b) = (grains[bond.a].position - tip, grains[bond.b].position - tip)
    progress = (a + b).dot(heading) / 2.0
    is_across = heading.cross(a) * heading.cross(b) < 0.0 and 0.0 < progress <= stride
    if not is_across { continue }

    bond.is_broken = true
    bond.load = min(bond.load, 0.0)
    if progress > most_progress {
      furthest = Joint { a: bond.a, b: bond.b }
      most_progress = progress
    }
  }

  furthest
}
