// Where the pointer has lately been, which tells whether it's being held still. Its speed can't,
// since a trembling hand moves faster than a slow one travels.
import ../physics/vector { Vector }

// A tremble of half a grain each way fits in a box that's this far from corner to corner.
const tremble_span = 1.5

// In this long, a pointer that goes 5 grains a second outgrows that box, even if it turns back.
const ticks_kept = 75

pub type Trail { places: List<Vector> = [] }

pub fn Trail.new() -> Trail { Trail {} }

pub fn Trail.add(edit self, place: Vector) {
  if @places.size == ticks_kept { _ = @places.remove(0) }
  @places.push(place)
}

pub fn Trail.is_still(self) -> Bool {
  if @places.size < ticks_kept { return false }
  var low = @places[0], high = @places[0]
  for place in @places {
    low = Vector(min(low.x, place.x), min(low.y, place.y))
    high = Vector(max(high.x, place.x), max(high.y, place.y))
  }

  low.is_within(tremble_span, high)
}
