// The jug or the sponge, while it's held. Neither has a body, so they push nothing.
import ../physics/dish { table_y }
import ../physics/paste { Paste }
import ../physics/vector { Vector }

// How far into the pool it goes from the air.
const dip = 3.0

// `dose` is the water that it adds in each tick. Right at the pointer, that takes the starting mix
// to its limit in about a second.
pub table Kind | dose: i32 {
  jug          | 5000
  sponge       | -5000
}

// `place` is where it meets the pool or the table.
pub data Mixer { kind: Kind, pointer: Vector, place: Vector, ticks_held: Int = 0 }

pub fn Mixer.new(kind: Kind, pointer: Vector) -> Mixer { Mixer { kind, pointer, place: pointer } }

// Does one tick's work. From the air it reaches all the way down to `surface_y`, or beside the dish
// to the table, so a stray drop can't shelter the paste under it.
pub fn Mixer.work(edit self, pointer: Vector, surface_y: F64, edit paste: Paste) {
  ground_y = if paste.dish.is_between_wall_middles(pointer.x) { surface_y + dip } else { table_y }
  @pointer = pointer
  @place = Vector(pointer.x, min(table_y, max(pointer.y, ground_y)))
  @ticks_held += 1
  paste.soak(pointer, @place.y, @kind.dose)
}
