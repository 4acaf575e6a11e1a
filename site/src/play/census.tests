import ../physics/dish { Dish }
import ../physics/paste { arranged }
import ../physics/vector { Vector }

test "a grain in the dish or over it is solid from a hardness of 600" {
  place = each(Vector(40.0, 60.0), Vector(12.0, -30.0))
  paste = arranged(:small, [(place, 0), (place, 599), (place, 600), (place, 1000), (place, 1000)])
  expect Census.of(paste) == Census { liquid: 1677, solid: 3 }
}

test "a grain on the table or over it is spilled, however hard it is" {
  (dish, right_wall) = each((Dish.small, 72.6), (Dish.large, 137.6))
  places = [Vector(8.9, 75.5), Vector(right_wall + 0.5, 75.5), Vector(3.0, 20.0)]
  hardness = each(0, 1000)
  census = Census.of(arranged(dish, places.map(place => (place, hardness))))
  expect census.spilled == 3 and census.solid == 0
}
