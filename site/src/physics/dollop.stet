// Wipe up gathers stray grains into a dollop above the picture, from where it falls into the dish.
import ./dish { Dish }
import ./grain { Grain }
import ./vector { Vector }

// A big dollop is made wider and not taller, since a tall one would splash out of the dish again.
const least_width = 16
const usual_rows = 8
const wall_margin = 3
const row_height = 0.9

// It starts this far from any other grain that's in the air.
const clearance = 2.0

pub fn gather(edit grains: [Grain], dish: Dish) {
  claim every grain in grains { dish.is_between_wall_faces(grain.position.x) }

  count = grains.count(grain => not dish.is_between_wall_faces(grain.position.x))
  width = (count / usual_rows).clamp(least_width, dish.inner_width - 2 * wall_margin)
  bottom = room_overhead(grains, dish, F64(count.ceil_div(width)) * row_height)
  var gathered = 0
  for i in 0..grains.size {
    invariant gathered >= 0 and every j in 0..i { dish.is_between_wall_faces(grains[j].position.x) }

    if dish.is_between_wall_faces(grains[i].position.x) { continue }
    (row, column) = (gathered / width, gathered % width - width / 2)
    x = dish.middle() + F64(column) + 0.5 * F64(row % 2)
    grains[i] = Grain { position: Vector(x, bottom - F64(row) * row_height) }
    gathered += 1
  }
}

// The bottom of the lowest gap above the picture where a dollop this tall would overlap nothing.
// From any higher, it would land harder.
fn room_overhead(grains: [Grain], dish: Dish, height: F64) -> F64 {
  var bottom = 0.0
  levels = grains
    .filter(grain => dish.is_between_wall_faces(grain.position.x))
    .map(grain => grain.position.y)
  for y in reverse levels.sorted() {
    if y > bottom - height - clearance { bottom = min(bottom, y - clearance) }
  }

  bottom
}
