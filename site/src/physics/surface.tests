import ./paste { arranged }

test "paste that's heaped right out of the picture has its top there, and not on the floor" {
  heap = List.filled_by(1680, i => Vector(32.0 + F64(i % 18), floor_y - 0.5 - 0.9 * F64(i / 18)))
  expect pool_y(arranged(:small, heap.map(place => (place, 0))), 41.0, []) < 0.0
}
