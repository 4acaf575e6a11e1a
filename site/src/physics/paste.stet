// All the paste. Only this file can add or remove a grain, or change how hard or wet one is.
import random
import ./body { Body }
import ./bonds { Bond }
import ./cracks { Cracks }
import ./dish { Dish, Side, floor_y, grain_radius }
import ./dollop
import ./dye { Dye }
import ./evening
import ./grain { Grain, steps_per_tick }
import ./hardness { Hardness, jamming_stress }
import ./spreading
import ./stress { Stress }
import ./vector { Vector }
import ./wetness { Wetness, driest, starting_mix, wettest }

const rows_poured = 28
const row_height = 0.83
const stain_radius = 5.5

// Water is added or taken in an oval. It reaches as far as the pool is deep, so that a sweep at any
// height misses nothing.
const soak_half_width = 11.0
const soak_half_height = 27.0

// The top of the pool, when all the paste is lying level in the dish.
pub const full_pool_y = floor_y - F64(rows_poured) * row_height

pub type Paste {
  pub readonly dish: Dish,
  pub readonly grains: List<Grain>,

  // These have an entry for each grain.
  pub readonly stresses: List<Stress>,
  pub readonly hardnesses: List<Hardness>,
  pub readonly wetnesses: List<Wetness>,
  pub readonly dyes: List<Dye>,

  pub readonly bonds: List<Bond> = [],
  pub readonly cracks: Cracks = Cracks(),
}
  // The number of grains never changes.
  claim @grains.size == grain_count(@dish)
  claim @stresses.size == @grains.size and @hardnesses.size == @grains.size
  claim @wetnesses.size == @grains.size and @dyes.size == @grains.size

  // Stress is never anything but a measure of the loads that the bonds bear now.
  claim every i, now in @stresses { identical(now, stress.from_loads(@bonds, i)) }

pub fn grain_count(dish: Dish) -> Int { dish.inner_width * rows_poured }

pub spec fn Paste.is_at_rest(self) -> Bool {
  @bonds.is_empty()
    and (every hardness in @hardnesses { hardness == 0 })
    and (every grain in @grains { identical(grain.velocity, Vector {}) })
}

pub spec fn Paste.differs_only_in_water(self, other: Paste) -> Bool {
  identical(self, Paste { ..other, wetnesses: @wetnesses })
}

pub spec fn Paste.differs_only_in_color(self, other: Paste) -> Bool {
  identical(self, Paste { ..other, dyes: @dyes })
}

pub spec fn Paste.differs_only_in_motion(self, other: Paste) -> Bool {
  identical(self, Paste { ..other, grains: @grains })
}

pub fn Paste.new(dish: Dish) -> Paste {
  claim result.dish == dish
  claim result.is_at_rest()
  claim every wetness in result.wetnesses { wetness == starting_mix }

  count = grain_count(dish)
  Paste {
    dish,
    grains: pour(dish),
    stresses: List.filled(count, Stress {}),
    hardnesses: List.filled(count, 0),
    wetnesses: List.filled(count, starting_mix),
    dyes: List.filled(count, Dye.mint),
  }
}

// Stacks the grains in rows, a little askew so that they don't set like a crystal.
fn pour(dish: Dish) -> List<Grain> {
  claim result.size == grain_count(dish)
  claim every grain in result { identical(grain.velocity, Vector {}) }

  var rng = random.new(1), grains = List<Grain>(), site = 0
  while grains.size < grain_count(dish) {
    (row, column) = (site / dish.inner_width, site % dish.inner_width)
    x = dish.left() + F64(column) + 0.5 * F64(row % 2) + 0.15 + 0.2 * rng.float()
    y = floor_y - grain_radius - F64(row) * row_height - 0.2 * rng.float()
    position = dish.nearest_place_inside(Vector(x, y), grain_radius)
    if position.is_within(0.4, Vector(x, y)) { grains.push(Grain { position }) }
    site += 1
  }

  grains
}

// Lets one tick pass for the paste and for the bodies that are in it.
pub fn Paste.tick(edit self, edit bodies: [Body]) {
  claim @grains.size == old @grains.size

  // Water is only ever passed from one grain to another that it touches.
  claim @water() == old @water()
  claim every i, now in @wetnesses { spreading.is_bonded(@bonds, i) or now == (old @wetnesses)[i] }

  // A grain's hardness depends on nothing but what it was, the stress that it's under and its
  // water.
  claim every i, now in @hardnesses {
    now == hardness.after_tick((old @hardnesses)[i], @stresses[i].amount(), @wetnesses[i])
  }

  // So an unstressed grain never hardens, and never stays as hard as it was.
  claim every i, now in @hardnesses {
    @stresses[i].amount() > jamming_stress(@wetnesses[i]) or now == 0 or now < (old @hardnesses)[i]
  }

  // Nor does one that bears no load, whatever its speed, its hardness or its past.
  claim every i, now in @hardnesses {
    if stress.is_unloaded(@bonds, i) {
      @stresses[i].amount() == 0 and (now == 0 or now < (old @hardnesses)[i])
    }
  }

  @cracks.tick(edit @bonds, @grains, @hardnesses, @stresses)
  @bonds = bonds.relink(@bonds, @grains, @hardnesses)
  flow(edit @grains, edit @bonds, edit bodies, @dish)
  spreading.spread(edit @wetnesses, @bonds, @grains)
  stress.measure(@bonds, edit @stresses)
  respond(edit @hardnesses, @stresses, @wetnesses)

  prove every i, now in @stresses { not stress.is_unloaded(@bonds, i) or now.amount() == 0 } by {
    if stress.is_unloaded(@bonds, i) { stress.no_load_means_no_stress(@bonds, i) }
  }
}

fn flow(edit grains: [Grain], edit links: [Bond], edit bodies: [Body], dish: Dish) {
  for _ in 0..steps_per_tick {
    bonds.exert(edit links, edit grains)
    for edit solid in bodies { solid.touch(edit grains) }
    body.collide(edit bodies)
    for edit solid in bodies { solid.move(dish) }
    for edit grain in grains { grain.move(dish) }
  }
}

fn respond(edit hardnesses: [Hardness], stresses: [Stress], wetnesses: [Wetness]) {
  require stresses.size == hardnesses.size and wetnesses.size == hardnesses.size
  claim every i, now in hardnesses {
    now == hardness.after_tick((old hardnesses)[i], stresses[i].amount(), wetnesses[i])
  }

  for i in 0..hardnesses.size {
    hardnesses[i] = hardness.after_tick(hardnesses[i], stresses[i].amount(), wetnesses[i])
  }
}

// A drop of coloring tints the grains that are already there, and adds none.
pub fn Paste.stain(edit self, center: Vector, side: Side, color: Dye) {
  claim @differs_only_in_color(old self)
  claim every i, grain in @grains {
    @dish.side_of(grain.position) == side or @dyes[i] == (old @dyes)[i]
  }

  for i, grain in @grains {
    is_reached = grain.position.is_within(stain_radius, center)
    if is_reached and @dish.side_of(grain.position) == side { @dyes[i] = color }
  }
}

// Adds this much water to the grains from `top` straight down to `bottom_y`, and less to those
// around them, or takes it away if it's negative. A grain takes no more than brings it to its
// limit.
pub fn Paste.soak(edit self, top: Vector, bottom_y: F64, dose: i32) {
  claim @differs_only_in_water(old self)
  claim if dose >= 0 { @water() >= old @water() }
  claim if dose <= 0 { @water() <= old @water() }

  // Water doesn't get through the side walls, though it does come up through the bottom.
  claim every i, grain in @grains {
    @dish.is_between_wall_middles(grain.position.x) == @dish.is_between_wall_middles(top.x)
      or @wetnesses[i] == (old @wetnesses)[i]
  }

  is_over_dish = @dish.is_between_wall_middles(top.x)
  for i, grain in @grains {
    nearest = Vector(top.x, min(bottom_y, max(top.y, grain.position.y)))
    share = soak_share(grain.position - nearest)
    if share == 0 or @dish.is_between_wall_middles(grain.position.x) != is_over_dish { continue }
    @wetnesses[i] = (@wetnesses[i] + Int(dose) * share / 1000).clamp(driest, wettest)
  }
}

// How many thousandths of a dose reach this far.
fn soak_share(offset: Vector) -> Int {
  scaled = Vector(offset.x / soak_half_width, offset.y / soak_half_height)
  (1000.0 * (1.0 - scaled.dot(scaled))).to_int_clamped(0, 1000)
}

// Brings all the paste that isn't spilled to its average wetness.
pub fn Paste.even_out(edit self) {
  claim @differs_only_in_water(old self)
  claim @is_even() and @water() == old @water()
  claim every i, grain in @grains {
    if @dish.is_spilled(grain.position) { @wetnesses[i] == (old @wetnesses)[i] }
  }

  evening.even_out(edit @wetnesses, @grains, @dish)
}

pub fn Paste.is_even(self) -> Bool { evening.is_even(@wetnesses, @grains, @dish) }

// Gathers the grains that are on the table or the rim into a dollop, which falls into the dish.
pub fn Paste.wipe_up(edit self) {
  claim @grains.size == old @grains.size and @hardnesses == old @hardnesses
  claim @wetnesses == old @wetnesses
  claim every grain in @grains { @dish.left() < grain.position.x < @dish.right() }

  dollop.gather(edit @grains, @dish)
}

pub fn Paste.water(self) -> Int { @wetnesses.sum() }

pub fn Paste.solid_count(self) -> Int { @hardnesses.count(hardness.is_solid) }

pub fn Paste.is_solid_near(self, point: Vector, distance: F64) -> Bool {
  claim result == any i, grain in @grains {
    hardness.is_solid(@hardnesses[i]) and grain.position.is_within(distance, point)
  }

  for i, grain in @grains {
    if hardness.is_solid(@hardnesses[i]) and grain.position.is_within(distance, point) {
      return true
    }
  }

  false
}
