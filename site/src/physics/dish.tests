// The small dish's walls run from x = 9.4 to 11 and from 71 to 72.6, and its floor is at y = 74.4.
fn is_at(point: Vector, x: F64, y: F64) -> Bool { point.is_within(0.01, Vector(x, y)) }

fn freed(x: F64, y: F64) -> Vector { Dish.small.nearest_free_place(Vector(x, y)) }

test "a grain that touches nothing is left where it is" {
  expect is_at(freed(40.0, 60.0), 40.0, 60.0)
  expect is_at(freed(10.2, 20.0), 10.2, 20.0)
}

test "a grain in the glass comes out on the nearer side" {
  expect is_at(freed(10.5, 50.0), 11.5, 50.0)
  expect is_at(freed(9.9, 50.0), 8.9, 50.0)
  expect is_at(freed(9.5, 75.0), 8.9, 75.0)
  expect is_at(freed(40.0, 74.5), 40.0, 73.9)
  expect is_at(freed(71.8, 37.5), 71.8, 36.7)
}

test "a grain can't leave by the table or the sides" {
  expect is_at(freed(-5.0, 90.0), 0.5, 75.5)
  expect is_at(freed(99.0, 10.0), 81.5, 10.0)
}

test "the dish is under what's in it or above it, and not what's beside it" {
  expect Dish.small.is_under(Vector(12.0, 60.0)) and Dish.small.is_under(Vector(12.0, 5.0))
  expect not Dish.small.is_under(Vector(11.0, 75.5)) and not Dish.small.is_under(Vector(5.0, 5.0))
}

test "a place inside is over the dish and clear of the glass" (x: i8, y: i8) {
  radius = each(0.5, 3.0, 9.0)
  place = Dish.small.nearest_place_inside(Vector(F64(x), F64(y)), radius)
  expect Dish.small.is_under(place)
  for degrees in 0..360 by 15 {
    at_edge = place + Vector.at_angle(F64(degrees).to_radians()) * (radius - grain_radius)
    expect Dish.small.nearest_free_place(at_edge).is_within(0.01, at_edge)
  }
}
