import ./dish { floor_y, rim_y }

// Each kick is held for a tenth of a second, and can be five times the speed that a grain may have.
fn kick_about(dish: Dish, start: Vector, kicks: [(i8, i8)]) {
  right_wall = if dish == :small { 71.8 } else { 136.8 }
  var grain = Grain { position: start }
  for (across, down) in kicks {
    for _ in 0..48 {
      was_in = not dish.is_spilled(grain.position)
      grain.velocity = Vector(F64(across), F64(down)) * 10.0
      grain.move(dish)
      place = grain.position
      is_in = not dish.is_spilled(place)

      // Right over the middle of a wall, rounding decides which side a grain is on.
      is_tie = place.y < rim_y and [10.2, right_wall].any(wall => (place.x - wall).abs() < 1e-12)
      expect is_tie or is_in == (10.2 < place.x < right_wall)
      expect is_in == was_in or place.y < rim_y
      expect 0.0 < place.x < dish.scene_width() and place.y < if was_in { floor_y } else { 76.0 }
    }
  }
}

test "a grain leaves or enters the dish only over the rim" (x: u8, y: u8, kicks: List<(i8, i8)>) {
  (dish, right_wall) = each((Dish.small, 71.8), (Dish.large, 136.8))
  in_dish = dish.nearest_place_inside(Vector(F64(x) * 0.6, 75.0 - F64(y) / 4.0), 0.5)
  kick_about(dish, each(in_dish, Vector(5.0, 70.0), Vector(right_wall + 5.0, 70.0)), kicks)
}

test "a grain can fly right over the middle of a wall" {
  kick_about(:large, Vector(5.0, 70.0), [(-5, -18), (33, -56)])
}
