import test_tabs { BrowserTab, css, wait }
import ./helpers {
  canvas, figure, hold_keys, open_tray, point, press, sight, sights_across, spill, touch, use_tool,
}

with test_tabs

// A control is found by its place on the page, so that it can be pressed even if it's grayed out.
fn middle_of(tab: BrowserTab, control: Str) -> (F64, F64) {
  // The switch's words are pressed, and not its box, since a label has ways of its own.
  target = if control == "See the grains" { css("label") } else { "{control}" }
  (box, page) = (tab.bounding_box(target), tab.bounding_box(css("main")))
  (box.x + box.width / 2.0 - page.x, box.y + box.height / 2.0 - page.y)
}

fn click_over(tab: BrowserTab, control: Str) {
  (x, y) = middle_of(tab, control)
  tab.point_at(css("main"), x, y)
  tab.pointer_down()
  tab.pointer_up()
}

fn tap_over(tab: BrowserTab, control: Str) {
  (x, y) = middle_of(tab, control)
  tab.finger_down(css("main"), x, y, finger: 2)
  tab.finger_up(finger: 2)
  wait(100ms)
}

test "the space bar keeps a finger down through double clicks on the chores, and See the grains" {
  set_time_limit(120s)
  tab = open_tray()
  spill(tab)
  use_tool(tab, "Water", 120, 62, held_for: 300ms)
  tab.click("Finger")
  expect tab.is_enabled("Even it out")
  tab.focus(canvas())
  point(tab, 40, 66)
  tab.key_down("space")
  wait(500ms)
  top = tab.bounding_box(canvas()).y
  for control in ["Even it out", "Even it out", "Wipe up", "Wipe up"] {
    click_over(tab, control)
    tab.key_repeat("space")
    wait(100ms)
    expect tab.is_disabled(control) and sight(tab, 40, 58) == :sunken_glove
  }

  click_over(tab, "See the grains")
  tab.key_repeat("space")
  hold_keys(tab, ["right"], 1s)
  expect tab.bounding_box(canvas()).y == top and figure(tab, "spilled") == 0

  // In the close-up, grains are drawn over a finger that's down.
  expect sights_across(tab, 50, 54, 58).has(:liquid) and sight(tab, 52, 44) == :glove
  tab.key_up("space")
  wait(100ms)
  expect not sights_across(tab, 51, 53, 58).has(:liquid) and tab.is_checked("See the grains")
  expect sight(tab, 52, 58) == :glove
}

test "a second finger does the chores, switches the view and chooses a tool, which ends the hold" {
  set_time_limit(120s)
  tab = open_tray(has_touch_screen: true)
  spill(tab)
  use_tool(tab, "Water", 120, 62, held_for: 300ms)
  tab.click("Finger")
  touch(tab, 40, 66)
  wait(500ms)

  // One that slides off a button has changed its mind.
  for slides_off in [true, false] {
    tab.finger_down("Even it out", 50.0, 20.0, finger: 2)
    if slides_off { tab.finger_move("Even it out", 50.0, -40.0, finger: 2) }
    tab.finger_up(finger: 2)
    wait(500ms)
    expect tab.is_enabled("Even it out") == slides_off and sight(tab, 40, 58) == :sunken_glove
  }

  tap_over(tab, "Wipe up")
  expect figure(tab, "spilled") == 0
  for is_on in [true, false] {
    tap_over(tab, "See the grains")
    expect tab.is_checked("See the grains") == is_on
  }

  expect sight(tab, 40, 58) == :sunken_glove
  tap_over(tab, "Punch")
  expect tab.texts(css("[aria-pressed=true]")) == ["Punch"] and sight(tab, 40, 64) == :glove

  tab.finger_up()
  tab.tap("See the grains")
  expect tab.is_checked("See the grains")
}

// What holds the tool, and what presses the controls meanwhile.
type Hands = space_and_mouse | space_and_finger | mouse_and_finger | finger_and_mouse | two_fingers

fn Hands.take_hold(self, tab: BrowserTab, x: F64, y: F64) {
  match self {
    :space_and_mouse | :space_and_finger => {
      tab.focus(canvas())
      point(tab, x, y)
      tab.key_down("space")
    }
    :mouse_and_finger => press(tab, x, y)
    :finger_and_mouse | :two_fingers => touch(tab, x, y)
  }
}

fn Hands.operate(self, tab: BrowserTab, control: Str) {
  if self is :space_and_mouse | :finger_and_mouse {
    click_over(tab, control)
  } else {
    tap_over(tab, control)
  }

  if self is :space_and_mouse | :space_and_finger { tab.key_repeat("space") }
  wait(100ms)
}

fn Hands.lift(self, tab: BrowserTab) {
  match self {
    :space_and_mouse | :space_and_finger => tab.key_up("space")
    :mouse_and_finger => tab.pointer_up()
    :finger_and_mouse | :two_fingers => tab.finger_up()
  }
}

test "however a tool is held, each control does its job once, and only some end the hold" {
  set_time_limit(120s)
  hands = each(Hands.all)
  (ender, chosen) = each(("Start over", "Water"), ("Punch", "Punch"), ("Roll a firm ball", "Roll"))
  tab = open_tray(has_touch_screen: true)
  use_tool(tab, "Water", 120, 62, held_for: 300ms)
  expect tab.is_enabled("Even it out")

  // Over the bare table, the jug's stream shows that it's held, and wets nothing.
  hands.take_hold(tab, 5, 25)
  var is_held = true, is_close_up = false
  for control in [
    "Even it out",
    "Even it out",
    "Wipe up",
    "See the grains",
    "Water",
    ender,
    "See the grains",
  ] {
    hands.operate(tab, control)
    if control == ender { is_held = false }
    if control == "See the grains" { is_close_up = not is_close_up }
    expect sights_across(tab, 3, 7, 42).has(:water) == is_held
    expect tab.is_checked("See the grains") == is_close_up and tab.is_disabled("Even it out")
  }

  hands.lift(tab)
  wait(100ms)
  expect not tab.is_checked("See the grains") and tab.texts(css("[aria-pressed=true]")) == [chosen]
}

type Tap = plain | slid_off | outlasting_the_hold | begun_before_the_hold

test "a tap beside another finger counts once whichever lands or lifts first, unless it slides off" {
  set_time_limit(120s)
  tap = each(Tap.all)
  tab = open_tray(has_touch_screen: true)
  for control in ["See the grains", "Punch"] {
    if tap != :begun_before_the_hold { touch(tab, 7, 7) }
    tab.finger_down(control, 10.0, 10.0, finger: 2)
    if tap == :begun_before_the_hold { touch(tab, 7, 7) }
    if tap == :slid_off { tab.finger_move(control, 10.0, 80.0, finger: 2) }
    if tap == :outlasting_the_hold { tab.finger_up() }
    tab.finger_up(finger: 2)
    if tap != :outlasting_the_hold { tab.finger_up() }
    wait(100ms)
  }

  expect tab.is_checked("See the grains") == (tap != :slid_off)
  expect tab.texts(css("[aria-pressed=true]"))
    == [if tap == :slid_off { "Finger" } else { "Punch" }]
}

test "Start over ends a finger's hold, so that another can press before the first has lifted" {
  set_time_limit(120s)
  tab = open_tray(has_touch_screen: true)
  touch(tab, 40, 66)
  tap_over(tab, "Start over")
  touch(tab, 100, 66, finger: 2)
  wait(500ms)
  expect sight(tab, 40, 58) == :liquid and sight(tab, 100, 58) == :sunken_glove
}

test "a click on the heading leaves the keys in charge of a finger that Space is holding" {
  set_time_limit(120s)
  tab = open_tray()
  tab.focus(canvas())
  point(tab, 40, 66)
  tab.key_down("space")
  wait(500ms)
  tab.click(css("h1"))
  wait(100ms)
  expect sight(tab, 40, 58) == :sunken_glove

  hold_keys(tab, ["right"], 1s)
  wait(200ms)
  expect sight(tab, 52, 58) == :sunken_glove and sight(tab, 40, 58) != :sunken_glove
  tab.key_up("space")
  wait(100ms)
  expect sight(tab, 52, 58) == :glove
}

test "with no tool held, a click on Even it out leaves the focus, and one on Wipe up takes it" {
  set_time_limit(120s)
  tab = open_tray()
  spill(tab)
  use_tool(tab, "Water", 120, 62, held_for: 300ms)
  tab.focus(canvas())
  tab.click("Even it out")
  expect tab.is_focused(canvas())
  tab.click("Wipe up")
  expect not tab.is_focused(canvas())
}
