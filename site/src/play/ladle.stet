// A ladle stays level while it's carried, and tips once it's held still over the pool.
import ../physics/body { Body }
import ../physics/vector { Vector }
import ./trail { Trail }

// A ladle that has been poised for this long tips while the pointer is still.
const ticks_before_pouring = 50

// These are in radians.
const tilt_per_tick = 0.008
const most_tilt = 2.2

pub type Ladle { pub readonly tilt: F64 = 0.0, trail: Trail = Trail(), ticks_poised: Int = 0 }

pub fn Ladle.new() -> Ladle { Ladle {} }

// Tips or rights the bowl by one tick's worth. It's poised if it holds paste above the pool, and
// isn't still catching up with the pointer.
pub fn Ladle.tip(edit self, edit bowl: Body, pointer: Vector, is_poised: Bool) {
  @trail.add(pointer)
  @ticks_poised = if is_poised { @ticks_poised + 1 } else { 0 }
  is_pouring = @ticks_poised > ticks_before_pouring and @trail.is_still()
  turn = if is_pouring { tilt_per_tick } else { -2.0 * tilt_per_tick }
  @tilt = (@tilt + turn).clamp(0.0, most_tilt)
  bowl.shape = :bowl(Vector(0.0, -1.0).turned_by(-@tilt))
}
