import ./field { Sample }

fn loops_around(places: [Vector]) -> List<List<Vector>> {
  var field = Field.empty(Vector(30.0, 30.0))
  for place in places { field.smear(place, Sample { density: 1.0 }) }
  trace_loops(field)
}

test "a lone grain always shows, as a droplet in the right place" (x: u8, y: u8) {
  place = Vector(F64(x), F64(y)) / 9.0 + 0.5
  [droplet] = loops_around([place]) else panic("there should be one loop")
  expect droplet.size >= 4 and droplet.all(point => point.is_within(0.8, place))
}

test "a ring of grains has an outer edge and an inner one" {
  center = Vector(15.0, 15.0)
  ring = List.filled_by(50, i => center + Vector.at_angle(F64(i) * 0.1257) * 8.0)
  [outer, inner] = loops_around(ring) else panic("there should be two loops")
  expect outer.all(point => 8.5 < (point - center).length() < 9.5)
  expect inner.all(point => 6.5 < (point - center).length() < 7.5)
}

expect loops_around([]).is_empty()
