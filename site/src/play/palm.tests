import ./helpers { Player }
import ./tray { Tool }

test "a handful that's grabbed by a double click is lifted out, and droops away" {
  set_time_limit(120s)
  var player = Player()
  player.use_tool(:palm, 41.0, 60.0, seconds: 0.1)
  player.wait(0.1)
  player.tray.obey(:press(:palm, Vector(41.0, 60.0)))
  player.wait(7.0)
  expect player.grains_near_hand(12.0) < 20
}

type Tenths = Int where 1 <= it <= 4

test "a palm comes clear of the pool, whatever has just been done to the paste" (
  earlier: Tool,
  pause: Tenths,
) {
  set_time_limit(120s)
  var player = Player.pressing(earlier, 41.0, 70.0)
  player.drag(41.0, 30.0, 0.1)
  player.tray.obey(:release)
  player.wait(0.1 * F64(pause))
  player.tray.obey(:press(:palm, Vector(41.0, 70.0)))
  player.wait(1.2)

  // A ball's radius is about 10, and the pool levels out near y = 51.
  expect player.hand_position().y + 10.0 < 48.0
}
