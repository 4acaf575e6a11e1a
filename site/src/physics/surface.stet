// Finds the top of the paste, so that a tool can start from it or land on it.
import ./body { Body }
import ./dish { floor_y }
import ./paste { Paste }
import ./vector { Vector }

// The pool is measured in a column of layers, which reaches from the floor to above the picture.
const column_width = 24.0
const layer_depth = 2.0
const layer_count = 40

// A layer has about this many grains when it's full. With under about a third of that, it's air.
const grains_in_full_layer = 58
const least_grains_in_layer = 20

// The top of the pool around x. It's the lowest place where the grains thin out, so paste that's in
// the air doesn't count, and nor does a trickle. The `discs` count as the grains that they
// displace, or a row of them on the floor would be taken for the top.
pub fn pool_y(paste: Paste, x: F64, discs: [Body]) -> F64 {
  reach = column_width / 2.0
  middle = paste.dish.nearest_place_inside(Vector(x, 0.0), reach).x
  var layers = [0; layer_count]
  for grain in paste.grains {
    if (grain.position.x - middle).abs() < reach {
      layers[((floor_y - grain.position.y) / layer_depth).to_int_clamped(0, layer_count - 1)] += 1
    }
  }

  for disc in discs {
    for layer in 0..layer_count {
      rise = floor_y - layer_depth * F64(layer) - layer_depth / 2.0 - disc.position.y
      half_chord = max(0.0, disc.radius * disc.radius - rise * rise).sqrt()
      offset = disc.position.x - middle
      width = min(reach, offset + half_chord) - max(-reach, offset - half_chord)
      displaced = width * F64(grains_in_full_layer) / column_width
      layers[layer] += displaced.to_int_clamped(0, grains_in_full_layer)
    }
  }

  filled = layers.find_where(count => count < least_grains_in_layer) else layer_count
  floor_y - layer_depth * F64(filled)
}

// The top of the spilled paste that a point is in or above, or none if it's over bare table. Only
// the lowest heap counts, so a speck can't shelter the spill under it.
pub fn spill_y(paste: Paste, point: Vector) -> F64? {
  below = paste.grains.map(grain => grain.position).filter(place => {
    paste.dish.is_spilled(place) and (place.x - point.x).abs() < 1.0 and place.y > point.y - 1.0
  })

  if below.any(place => place.is_within(1.0, point)) { return point.y }
  levels = below.map(place => place.y).sorted()
  var top = try levels.last()
  for y in reverse levels {
    if y > top - 2.0 { top = y }
  }

  top
}
