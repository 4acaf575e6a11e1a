// The small dish's walls run from x = 9.4 to 11 and from 71 to 72.6, and its floor is at y = 74.4.
fn is_at(point: Vector, x: F64, y: F64) -> Bool { point.is_within(0.01, Vector(x, y)) }

fn freed(x: F64, y: F64) -> Vector { Dish.small.nearest_free_place(Vector(x, y)) }

test "a grain that touches nothing is left where it is" {
  expect is_at(freed(40.0, 60.0), 40.0, 60.0)
  expect is_at(freed(10.2, 20.0), 10.2, 20.0)
}

test "a grain in the glass comes out on the nearer side" {
  expect is_at(freed(10.5, 50.0), 11.5, 50.0)
  expect is_at(freed(9.9, 50.0), 8.9, 50.0)
  expect is_at(freed(9.5, 75.0), 8.9, 75.0)
  expect is_at(freed(40.0, 74.5), 40.0, 73.9)
  expect is_at(freed(71.8, 37.5), 71.8, 36.7)
}

test "a grain can't leave by the table or the sides" {
  expect is_at(freed(-5.0, 90.0), 0.5, 75.5)
  expect is_at(freed(99.0, 10.0), 81.5, 10.0)
}

test "what's in the dish or above it isn't spilled, and what's beside it is" {
  expect not Dish.small.is_spilled(Vector(12.0, 60.0))
    and not Dish.small.is_spilled(Vector(12.0, 5.0))
  expect Dish.small.is_spilled(Vector(11.0, 75.5)) and Dish.small.is_spilled(Vector(5.0, 5.0))
}

// Whether a place is in the dish by its shape, by the walls' middles and by their faces.
fn answers_for(x: F64, y: F64) -> (Side, Bool, Bool) {
  dish = Dish.small
  (dish.side_of(Vector(x, y)), dish.is_between_wall_middles(x), dish.is_between_wall_faces(x))
}

test answers_for {
  40.0, 60.0 => (:inside, true, true)
  40.0, 5.0  => (:inside, true, true)
  5.0, 75.5  => (:left, false, false)
  77.0, 75.5 => (:right, false, false)

  // These are in a wall's outer half, and then in its inner half.
  9.9, 50.0  => (:left, false, false)
  10.5, 50.0 => (:inside, true, false)

  // These are below a round corner, and below the bottom.
  11.5, 75.0 => (:left, true, true)
  50.0, 80.0 => (:right, true, true)
}

test "a place inside is over the dish and clear of the glass" (x: i8, y: i8) {
  radius = each(0.5, 3.0, 9.0)
  place = Dish.small.nearest_place_inside(Vector(F64(x), F64(y)), radius)
  expect not Dish.small.is_spilled(place)
  for degrees in 0..360 by 15 {
    at_edge = place + Vector.at_angle(F64(degrees).to_radians()) * (radius - grain_radius)
    expect Dish.small.nearest_free_place(at_edge).is_within(0.01, at_edge)
  }
}
