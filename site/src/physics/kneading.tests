import math { tau }
import ../play/helpers { Player }
import ./wetness { Wetness, driest, starting_mix }

fn rolled_for(seconds: Int, circle_radius: F64, mix: Wetness = starting_mix) -> Player {
  var player = Player(mix: mix)
  player.tray.obey(:press(:palm, Vector(41.0, 24.0)))
  for frame in 0..seconds * 60 {
    place = Vector(41.0, 24.0) + Vector.at_angle(F64(frame) / 30.0 * tau) * circle_radius
    player.drag(place.x, place.y, 1.0 / 60.0)
  }

  player
}

test "a ball stays firm and round for as long as it's rolled" {
  set_time_limit(120s)
  player = rolled_for(each(2, 6), each(4.0, 9.0))
  ball = player.grains_near_hand(12.0)
  expect ball > 250 and player.grains_near_hand(15.0) < ball + 10
  solid = player.solid_places().count(place => place.is_within(12.0, player.hand_position()))
  expect solid * 10 > ball * 8
}

test "a ball melts when the hand stops, and then droops away" {
  set_time_limit(120s)
  var player = rolled_for(2, 5.0, mix: each(starting_mix, driest))
  player.wait(1.5)
  expect not player.tray.paste.is_solid_near(player.hand_position(), 12.0)
  expect player.grains_near_hand(12.0) > 150
  player.wait(5.0)
  expect player.grains_near_hand(12.0) < 20
}
