import math { pi }
import ../physics/dish { Dish }
import ../physics/grain { tick_seconds, ticks_per_second }
import ./feats
import ./hand { Hand }
import ./helpers { Player }

test "a ladle carries paste without leaking while it moves, and pours once it's held still" {
  set_time_limit(120s)
  var player = Player.pressing(:ladle, 41.0, 60.0)
  player.wait(0.3)
  player.drag(41.0, 18.0, 2.0)
  player.drag(55.0, 18.0, 0.5)
  player.drag(41.0, 18.0, 0.5)
  expect player.hand_position().is_within(3.0, Vector(41.0, 18.0))

  // Half a disc of radius 8 has room for about 120 grains.
  expect player.grains_near_hand(9.0) > 110
  player.wait(6.0)
  expect player.grains_above(35.0) < 30
}

test "a ladle that's carried gently stays level and full, and pours once it's still or trembling" {
  set_time_limit(120s)
  var player = Player(each(Dish.small, Dish.large))
  player.tray.obey(:press(:ladle, Vector(30.0, 60.0)))
  player.wait(1.0)
  speed = each(5.0, 8.0, 12.0)
  for gone in 1..=60 {
    player.drag(F64(30 + max(0, gone - 35)), F64(60 - min(gone, 35)), 1.0 / speed)
    expect player.tray.hand?.tilt() == 0.0 and feats.happening(player.tray).is_empty()
  }

  expect player.grains_near_hand(9.0) > 100

  tremble = each(0.0, 0.5)
  for tick in 1..=480 {
    player.drag(55.0 + tremble * (6.0 * pi * F64(tick) * tick_seconds).sin(), 25.0, tick_seconds)
    if tick == 240 { expect feats.happening(player.tray) == [:pour] }
  }

  expect player.grains_near_hand(9.0) == 0
}

// A ladle high over the pool, with paste in it for as long as the test likes.
fn full_ladle() -> Hand {
  var ladle = Hand.scooping(Vector(70.0, 20.0), :large)
  ladle.body.contacts = 100
  ladle
}

// A straight part of the pointer's way. It's longer than any tremble.
data Leg { degrees: Int, length: Int, speed: Int }
  where 0 <= degrees < 360 and 2 <= length <= 20 and 5 <= speed <= 30

// Takes the pointer along these legs without stopping, and returns the most that the ladle tilted.
fn Hand.carry(edit self, legs: [Leg]) -> F64 {
  var pointer = @pursuit.pointer, most = 0.0
  for leg in legs {
    step = Vector.at_angle(F64(leg.degrees).to_radians()) * (F64(leg.speed) * tick_seconds)
    for _ in 0..(leg.length * ticks_per_second).ceil_div(leg.speed) {
      pointer += step
      @steer(pointer, 51.0, :large)
      most = max(most, @tilt())
    }
  }

  most
}

test "a ladle stays level on any way that's traveled at 5 a second or more" (legs: List<Leg>) {
  var ladle = full_ladle()
  expect ladle.carry(legs) == 0.0
}

test "a ladle stays level round any corner, even one that turns right back" {
  (degrees, turn) = (each(0, 20, 45, 90), each(0, 45, 90, 135, 180))
  var ladle = full_ladle()
  legs = [degrees, degrees + turn].map(it => Leg { degrees: it, length: 4, speed: 5 })
  expect ladle.carry(legs) == 0.0
}

// How far a trembling hand is from where it means to be, in tenths of a grain.
data Twitch { x: Int, y: Int } where -5 <= x <= 5 and -5 <= y <= 5

test "a ladle tips soon after it stops, however it trembles, and rights itself when it moves on" (
  before: List<Leg>,
  twitches: List<Twitch>,
  degrees: u8,
) {
  var ladle = full_ladle()
  _ = ladle.carry(before)
  place = ladle.pursuit.pointer
  for tick in 0..ticks_per_second {
    twitch = twitches.get(tick / 4) else Twitch { x: 0, y: 0 }
    ladle.steer(place + Vector(F64(twitch.x), F64(twitch.y)) * 0.1, 51.0, :large)
  }

  // It has been tipping for at least a third of that second.
  expect ladle.tilt() > 0.32
  _ = ladle.carry([Leg { degrees: Int(degrees), length: 8, speed: 5 }])
  expect ladle.tilt() == 0.0
}
