// What the picture shows as each tool is used.
import test_tabs { wait }
import ./helpers { color, open_tray, point, press, sight, sights_across, spill, tone, use_tool }

with test_tabs

test "a hand that only hovers leaves the paste alone" {
  set_time_limit(120s)
  tab = open_tray()
  expect sight(tab, 40, 46) == :wall and sight(tab, 40, 56) == :liquid
  point(tab, 40, 30)
  wait(100ms)
  point(tab, 40, 58)
  wait(200ms)
  expect sight(tab, 40, 57) == :glove and sight(tab, 40, 64) == :liquid
}

test "a quick jab is stopped by a pale patch, which melts and lets the finger sink" {
  set_time_limit(120s)
  tab = open_tray()
  press(tab, 70, 30)
  wait(300ms)
  point(tab, 70, 66)
  wait(300ms)
  expect sight(tab, 73, 61) == :solid and sight(tab, 25, 61) == :liquid
  wait(3s)
  expect sight(tab, 70, 66) == :glove and sight(tab, 77, 64) == :liquid
}

test "one click with the fist throws a whole punch" {
  set_time_limit(120s)
  tab = open_tray()
  tab.click("Punch")
  expect tab.attribute("Punch", "aria-pressed") == "true"
  expect tab.attribute("Finger", "aria-pressed") == "false"
  press(tab, 70, 20)
  tab.pointer_up()
  wait(300ms)
  expect [62.0, 66.0, 70.0, 74.0, 78.0].count(x => sight(tab, x, 67) == :solid) >= 3
}

test "a punch's cracks are drawn across the pale patch, until it melts" {
  set_time_limit(120s)
  tab = open_tray()
  use_tool(tab, "Punch", 70, 20)
  wait(300ms)
  seen = sights_across(tab, 40, 100, 62)
  expect 3 <= seen.count(it => it == :crack) < seen.count(it => it == :solid) / 4

  wait(2500ms)
  expect sights_across(tab, 40, 100, 62).count(it => it == :crack or it == :solid) == 0
}

test "a ladle is drawn tipping toward the side that it pours from" {
  set_time_limit(120s)
  tab = open_tray()
  tab.click("Scoop")
  press(tab, 70, 60)
  for y in reverse 14..=30 {
    point(tab, 70, F64(2 * y))
    wait(120ms)
  }

  // Upright, it's full, and its red handle is on the right.
  wait(200ms)
  expect sight(tab, 70, 33) == :liquid
  expect sights_across(tab, 70, 95, 5).has(:red) and not sights_across(tab, 35, 70, 5).has(:red)

  wait(1600ms)
  expect sights_across(tab, 35, 70, 5).has(:red) and not sights_across(tab, 70, 95, 5).has(:red)
  expect sights_across(tab, 55, 70, 42).has(:liquid)
  expect not sights_across(tab, 72, 85, 42).has(:liquid)
}

test "a dot marks the pointer while the palm is away from it, and only then" {
  set_time_limit(120s)
  tab = open_tray()
  tab.click("Roll")
  press(tab, 70, 68)
  wait(1500ms)
  expect [67.0, 70.0, 73.0].map(x => color(tab, x, 68).b == 255) == [false, true, false]

  point(tab, 70, 25)
  wait(1s)
  expect color(tab, 70, 68).b < 255 and color(tab, 70, 25).b < 255
}

test "a marble waits over the pointer, and ends up deep in the paste under it" {
  set_time_limit(120s)
  tab = open_tray()
  tab.click("Marble")
  point(tab, 50, 40)
  wait(100ms)
  expect sight(tab, 50, 12) == :red
  tab.pointer_down()
  tab.pointer_up()
  wait(4s)
  expect sight(tab, 50, 12) != :red
  expect [60.0, 62.0, 64.0, 66.0, 68.0, 70.0].any(y => sight(tab, 50, y) == :red)
}

test "a drop of coloring lands on the paste below it, until the player starts over" {
  set_time_limit(120s)
  tab = open_tray()
  use_tool(tab, "Color", 50, 30)
  wait(100ms)
  expect sight(tab, 50, 56) == :red and sight(tab, 60, 56) == :liquid
  expect tab.is_visible("3,500 grains, always")
  tab.click("Start over")
  wait(100ms)
  expect sight(tab, 50, 56) == :liquid
}

test "a drop of coloring tints a spill that it's on or above, and never the pool beside it" {
  set_time_limit(120s)
  tab = open_tray()
  spill(tab)
  wait(2s)
  for y in [72.0, 20.0] {
    use_tool(tab, "Color", 5, y)
    point(tab, 70, 20)
    wait(100ms)

    // The first drop is pink, and the second blue.
    seen = color(tab, 5, 72)
    expect if y == 72.0 {
      sight(tab, 5, 72) == :red
    } else {
      seen.b > 180 and seen.g < 130 and seen.r < 90
    }

    expect [14.0, 16.0, 18.0].all(
      x => sight(tab, x, 70) == :liquid and sight(tab, x, 55) == :liquid
    )
  }
}

test "a drop that misses uses up its color, and Start over goes back to pink" {
  set_time_limit(120s)
  tab = open_tray()
  use_tool(tab, "Color", 5, 72)
  use_tool(tab, "Color", 70, 30)
  wait(100ms)
  seen = color(tab, 70, 56)
  expect seen.b > 180 and seen.g < 130 and seen.r < 90

  tab.click("Start over")
  press(tab, 70, 30)
  tab.pointer_up()
  wait(100ms)
  expect sight(tab, 70, 56) == :red
}

test "the jug pours a stream down to the paste, for as long as it's held" {
  set_time_limit(120s)
  tab = open_tray()
  tab.click("Water")
  press(tab, 50, 25)
  wait(200ms)
  expect sights_across(tab, 48, 52, 42).has(:water)
  tab.pointer_up()
  wait(100ms)
  expect not sights_across(tab, 48, 52, 42).has(:water)
}

test "the sponge waits at the pointer, and goes down to the paste to soak" {
  set_time_limit(120s)
  tab = open_tray()
  tab.click("Sponge")
  point(tab, 50, 25)
  wait(100ms)
  expect sight(tab, 52, 25) == :red and sight(tab, 52, 54) != :red
  tab.pointer_down()
  wait(200ms)
  expect sight(tab, 52, 25) == :wall and sight(tab, 52, 54) == :red
  expect [56.0, 57.0, 58.0, 59.0].any(y => sights_across(tab, 40, 60, y).has(:water))
}

test "a wetted end looks darker and a dried one duller, in the close-up too" {
  set_time_limit(120s)
  tab = open_tray()
  for (tool, x) in [("Water", 22.0), ("Sponge", 122.0)] { use_tool(tab, tool, x, 62, held_for: 2s) }
  point(tab, 70, 20)
  for _ in 0..2 {
    wait(100ms)
    (wet, plain, dry) = (tone(tab, 19), tone(tab, 70), tone(tab, 119))
    expect wet.0 < plain.0 - 15 and wet.0 < dry.0 - 15
    expect dry.0 - dry.1 < (plain.0 - plain.1) * 2 / 3
    expect not sights_across(tab, 116, 128, 62).has(:solid)
    tab.click("See the grains")
  }
}

test "a drop of coloring shows in the close-up" {
  set_time_limit(120s)
  tab = open_tray()
  use_tool(tab, "Color", 50, 62)
  point(tab, 100, 20)
  tab.click("See the grains")
  wait(100ms)
  (inside, beside) = (sights_across(tab, 46, 54, 62), sights_across(tab, 58, 66, 62))
  expect inside.has(:red) and not inside.has(:liquid)
  expect beside.has(:liquid) and not beside.has(:red)
}

test "the close-up shows separate grains, which are pale only where they've jammed" {
  set_time_limit(120s)
  tab = open_tray()
  tab.click("See the grains")
  tab.click("Punch")
  press(tab, 110, 30)

  // The chains of force are red, and are thickest while the fist is still being stopped.
  wait(200ms)
  expect sights_across(tab, 100, 120, 66).count(it => it == :red) > 10
  expect not sights_across(tab, 20, 40, 66).has(:red)

  wait(100ms)
  far = List.filled_by(24, i => sight(tab, 25.0 + F64(i) * 0.37, 56.0 + F64(i) * 0.23))
  near = List.filled_by(24, i => sight(tab, 100.0 + F64(i) * 0.37, 63.0 + F64(i) * 0.23))
  expect far.has(:liquid) and far.any(seen => seen != :liquid) and not far.has(:solid)
  expect near.has(:solid) and not near.has(:liquid)
}
