// What takes hold of the hand, what lets go of it, and which dish is chosen. keyboard.tests has the
// keys on their own.
import test_tabs { becomes_true, css, wait }
import ./helpers { canvas, hold_keys, open_tray, point, press, reading, sight, slide, touch }

with test_tabs

test "the hand lifts when the window loses the focus, and the next press works" {
  set_time_limit(120s)
  tab = open_tray(has_touch_screen: true)
  touch(tab, 40, 66)
  wait(500ms)
  expect sight(tab, 40, 58) == :sunken_glove

  tab.hide()
  tab.show()
  wait(100ms)
  expect sight(tab, 40, 58) == :glove

  // The first finger's lifting is never reported.
  touch(tab, 100, 66, finger: 2)
  wait(500ms)
  expect sight(tab, 100, 58) == :sunken_glove
}

test "the hand lifts when another tool is chosen, but not when its own is chosen again" {
  set_time_limit(120s)
  tab = open_tray()
  press(tab, 40, 66)
  wait(500ms)
  tab.press_in("Finger", "enter")
  wait(100ms)
  expect sight(tab, 40, 58) == :sunken_glove

  tab.press_in("Marble", "enter")
  wait(100ms)
  expect sight(tab, 42, 58) == :liquid and sight(tab, 40, 12) == :red
}

test "only the mouse's main button presses" {
  set_time_limit(120s)
  tab = open_tray()
  tab.click("Punch")
  tab.right_click(canvas())
  wait(300ms)
  expect tab.texts(css(".solid dd")) == ["0"]

  tab.click(canvas())
  wait(300ms)
  expect tab.texts(css(".solid dd")) != ["0"]
}

test "Water and Sponge work by touch" {
  set_time_limit(120s)
  tab = open_tray(size: (360, 740), has_touch_screen: true)
  for (tool, word) in [("Water", "Thin"), ("Sponge", "Just right")] {
    tab.tap(tool)
    touch(tab, 41, 60)
    expect becomes_true(2s, () => reading(tab) == word)
    tab.finger_up()
  }
}

test "a second finger neither steals the hand nor lifts it, and an interruption does lift it" {
  set_time_limit(120s)
  tab = open_tray(has_touch_screen: true)
  touch(tab, 40, 66)
  touch(tab, 100, 66, finger: 2)
  slide(tab, 90, 66, finger: 2)
  tab.finger_up(finger: 2)
  wait(1s)
  expect sight(tab, 40, 58) == :sunken_glove and sight(tab, 90, 58) == :liquid

  tab.cancel_touch()
  wait(100ms)
  expect sight(tab, 40, 58) == :glove
}

test "letting go outside the picture lifts the hand" {
  set_time_limit(120s)
  tab = open_tray()
  press(tab, 40, 30)
  point(tab, 40, -4)
  tab.pointer_up()
  wait(500ms)
  point(tab, 100, 66)
  wait(100ms)
  expect sight(tab, 100, 58) == :glove
}

test "a held space bar drops one drop, and the mouse can't take over meanwhile" {
  set_time_limit(120s)
  tab = open_tray()
  tab.click("Color")
  tab.focus(canvas())
  tab.key_down("space")
  tab.key_repeat("space")
  press(tab, 30, 30)
  tab.pointer_up()
  wait(100ms)

  // A second drop would be blue.
  expect sight(tab, 73.5, 56) == :red and sight(tab, 30, 56) == :liquid
  expect sight(tab, 73.5, 27) != :wall and sight(tab, 30, 13) == :wall
}

test "the arrow keys don't move a hand that the mouse is holding" {
  set_time_limit(120s)
  tab = open_tray()
  tab.focus(canvas())
  press(tab, 40, 66)
  hold_keys(tab, ["right"], 1s)
  expect tab.is_focused(canvas())
  expect sight(tab, 40, 58) == :sunken_glove and sight(tab, 52, 58) == :liquid
}

test "only an upright window that's under 700 wide opens with the small dish" {
  set_time_limit(120s)
  (width, height, count) = each((699, 900, "1,680"), (700, 900, "3,500"), (640, 360, "3,500"))
  tab = open_tray(size: (width, height))
  expect tab.is_visible("{count} grains, always")
}

test "the dish stays the same when the window changes, even through Start over" {
  set_time_limit(120s)
  (first, later, count) =
    each(((360, 740), (740, 360), "1,680"), ((1280, 800), (360, 740), "3,500"))
  tab = open_tray(size: first)
  tab.resize(later.0, later.1)
  tab.click("Start over")
  wait(100ms)
  expect tab.is_visible("{count} grains, always")
}
