import test_tabs { BrowserTab, becomes_true, css, wait }
import ./helpers {
  canvas, color, figure, hold_keys, open_tray, point, press, reading, sight, sights_across, spill,
  touch, use_tool,
}
import ./play/feats { Feat }

with test_tabs

// A finger that's down is veiled by the paste, and one that's been lifted hovers in front of it.

test "the hand lifts when the window loses the focus, and the next press works" {
  set_time_limit(120s)
  tab = open_tray(has_touch_screen: true)
  touch(tab, 40, 66)
  wait(500ms)
  expect sight(tab, 40, 58) == :sunken_glove

  tab.hide()
  tab.show()
  wait(100ms)
  expect sight(tab, 40, 58) == :glove

  // The first finger's lifting is never reported.
  touch(tab, 100, 66, finger: 2)
  wait(500ms)
  expect sight(tab, 100, 58) == :sunken_glove
}

test "the hand lifts when another tool is chosen, but not when its own is chosen again" {
  set_time_limit(120s)
  tab = open_tray()
  press(tab, 40, 66)
  wait(500ms)
  tab.press_in("Finger", "enter")
  wait(100ms)
  expect sight(tab, 40, 58) == :sunken_glove

  tab.press_in("Marble", "enter")
  wait(100ms)
  expect sight(tab, 42, 58) == :liquid and sight(tab, 40, 12) == :red
}

test "only the mouse's main button presses" {
  set_time_limit(120s)
  tab = open_tray()
  tab.click("Punch")
  tab.right_click(canvas())
  wait(300ms)
  expect tab.texts(css(".solid dd")) == ["0"]

  tab.click(canvas())
  wait(300ms)
  expect tab.texts(css(".solid dd")) != ["0"]
}

test "on a slow device too, a mouse stroke at 12 a second by the clock sinks, and one at 40 jams" {
  set_time_limit(300s)
  (frame_rate, speed) = (each(10, 15, 30, 60), each(12, 40))
  tab = open_tray()
  press(tab, 53.5, 62.8)
  wait(3s)
  tab.set_frame_rate(frame_rate)

  // Under 30 frames a second, the finger needs as many frames to get there as it does at 30.
  var most_solid = 0
  for frame in 1..=40 * max(30, frame_rate) / speed + 15 {
    point(tab, 53.5 + min(40.0, F64(speed * frame) / F64(frame_rate)), 62.8)
    wait(1s / frame_rate)
    most_solid = max(most_solid, figure(tab, "solid"))
  }

  if speed == 12 {
    expect most_solid == 0 and sight(tab, 93.5, 58) == :sunken_glove
  } else {
    expect most_solid > 100
  }
}

test "on a slow device, a dot marks the pointer while the hand lags behind it" {
  set_time_limit(120s)
  tab = open_tray()
  tab.set_frame_rate(10)
  press(tab, 40, 30)
  for x in 41..=60 {
    point(tab, F64(x), 30)
    wait(100ms)
  }

  expect color(tab, 60, 30).b == 255
  wait(4s)
  expect sight(tab, 60, 30) == :glove
}

test "on a slow device, the arrow keys go in slow motion, and the hand keeps up with them" {
  set_time_limit(120s)
  tab = open_tray()
  tab.set_frame_rate(10)
  tab.focus(canvas())
  point(tab, 40, 30)
  tab.key_down("space")
  hold_keys(tab, ["shift", "right"], 1s)
  wait(500ms)
  expect sight(tab, 70, 30) == :glove
}

test "the keyboard alone can reach the tray and throw a punch" {
  set_time_limit(120s)
  tab = open_tray()
  tab.press_in("Punch", "enter")
  tab.press("shift+tab")
  tab.press("shift+tab")
  tab.press("space")
  wait(300ms)
  expect tab.texts(css(".solid dd")) != ["0"]
}

// Holds Space and sweeps from side to side, until the gauge reads this word.
fn sweep_until(tab: BrowserTab, word: Str) {
  tab.key_down("space")
  for turn in 0..20 {
    keys = ["shift", if turn % 2 == 0 { "left" } else { "right" }]
    for key in keys { tab.key_down(key) }
    is_there = becomes_true(1400ms, () => reading(tab) == word)
    for key in keys { tab.key_up(key) }
    if is_there { break }
  }

  tab.key_up("space")
  expect reading(tab) == word
}

fn pick_up(tab: BrowserTab, button: Str) {
  tab.press_in(button, "enter")
  tab.focus(canvas())
}

// The pointer starts at (73.5, 44), just above the middle of the pool.
fn do_by_keys(tab: BrowserTab, feat: Feat) {
  match feat {
    :sink => hold_keys(tab, ["space", "down"], 3s)
    :jam => {
      hold_keys(tab, ["down"], 1400ms)
      hold_keys(tab, ["space", "shift", "right"], 500ms)
    }
    :crack | :drown => tab.press("space")
    :pour => {
      hold_keys(tab, ["down"], 1200ms)
      tab.key_down("space")
      hold_keys(tab, ["up"], 3s)
    }
    :ball => {
      tab.key_down("space")
      for _ in 0..4 {
        for arrow in ["right", "left"] { hold_keys(tab, ["shift", arrow], 170ms) }
      }
    }
    :mess => {
      hold_keys(tab, ["down"], 1200ms)
      tab.key_down("space")
      hold_keys(tab, ["up"], 3s)
      hold_keys(tab, ["shift", "left"], 500ms)
      tab.key_up("space")
    }
    :slide => {
      for _ in 0..3 {
        hold_keys(tab, ["space"], 1200ms)
        hold_keys(tab, ["space", "left"], 1s)
      }

      pick_up(tab, "Finger")
      hold_keys(tab, ["shift", "down"], 200ms)
      hold_keys(tab, ["space", "shift", "right"], 333ms)
    }
    :rescue => {
      pick_up(tab, "Water")
      sweep_until(tab, "Runny")
      pick_up(tab, "Sponge")
      sweep_until(tab, "Just right")
    }
  }
}

test "each thing to try can be done with the keyboard alone" {
  set_time_limit(120s)
  feat = each(Feat.all)
  tab = open_tray()
  pick_up(tab, feat.invitation)
  do_by_keys(tab, feat)
  expect becomes_true(6s, () => tab.texts(css(".done")).has(feat.invitation))
}

test "the plain arrow keys carry a full ladle, which pours only once they're let go" {
  set_time_limit(120s)
  tab = open_tray()
  pick_up(tab, "Scoop")
  point(tab, 30, 60)
  tab.key_down("space")
  wait(1s)
  hold_keys(tab, ["up"], 2917ms)
  hold_keys(tab, ["right"], 2083ms)
  expect tab.is_visible("0 of 9")
  expect [50.0, 55.0, 60.0].all(x => sight(tab, x, 28) == :liquid)

  wait(4s)
  expect tab.texts(css(".done")) == ["Pour it from a ladle"]
  expect [50.0, 55.0, 60.0].all(x => sight(tab, x, 28) != :liquid)
}

test "starting over is no rescue, and nor is a dab of the sponge afterward" {
  set_time_limit(120s)
  tab = open_tray()
  pick_up(tab, "Water")
  sweep_until(tab, "Runny")
  tab.click("Start over")
  use_tool(tab, "Sponge", 70, 60, held_for: 200ms)
  expect reading(tab) == "Just right" and tab.is_visible("0 of 9")
}

test "Water and Sponge work by touch" {
  set_time_limit(120s)
  tab = open_tray(size: (360, 740), has_touch_screen: true)
  for (tool, word) in [("Water", "Thin"), ("Sponge", "Just right")] {
    tab.tap(tool)
    touch(tab, 41, 60)
    expect becomes_true(2s, () => reading(tab) == word)
    tab.finger_up()
  }
}

test "keys that are still down when the focus leaves the tray are let go" {
  set_time_limit(120s)
  tab = open_tray()
  tab.focus(canvas())
  hold_keys(tab, ["shift", "down"], 233ms)
  tab.key_down("space")
  wait(500ms)
  expect sight(tab, 73.5, 58) == :sunken_glove

  tab.key_down("right")
  tab.press("tab")
  wait(1s)
  expect sight(tab, 73.5, 58) == :glove
}

test "a held space bar drops one drop, and the mouse can't take over meanwhile" {
  set_time_limit(120s)
  tab = open_tray()
  tab.click("Color")
  tab.focus(canvas())
  tab.key_down("space")
  tab.key_repeat("space")
  press(tab, 30, 30)
  tab.pointer_up()
  wait(100ms)

  // A second drop would be blue.
  expect sight(tab, 73.5, 56) == :red and sight(tab, 30, 56) == :liquid
  expect sight(tab, 73.5, 27) != :wall and sight(tab, 30, 13) == :wall
}

test "the arrow keys stop at the picture's edge, and are explained once the tray is tabbed to" {
  set_time_limit(120s)
  tab = open_tray()
  expect not tab.is_visible(css("#keys"))
  tab.press("tab")
  tab.press("tab")
  expect tab.is_visible(css("#keys"))
  hold_keys(tab, ["shift", "left"], 2s)
  hold_keys(tab, ["right"], 2500ms)
  expect sight(tab, 30, 40) == :glove
}

test "a click on Even it out doesn't lift a hand that the space bar is holding down" {
  set_time_limit(120s)
  tab = open_tray()
  use_tool(tab, "Water", 120, 62, held_for: 300ms)
  tab.click("Finger")
  expect tab.is_enabled("Even it out")
  tab.focus(canvas())
  point(tab, 40, 66)
  tab.key_down("space")
  wait(500ms)
  tab.click("Even it out")
  wait(500ms)
  expect tab.is_disabled("Even it out") and sight(tab, 40, 58) == :sunken_glove
  tab.key_up("space")
  wait(100ms)
  expect sight(tab, 40, 58) == :glove
}

test "a second finger can press Even it out while the first stays in the paste" {
  set_time_limit(120s)
  tab = open_tray(has_touch_screen: true)
  use_tool(tab, "Water", 120, 62, held_for: 300ms)
  tab.click("Finger")
  expect tab.is_enabled("Even it out")
  touch(tab, 40, 66)
  wait(500ms)

  // One that slides off the button has changed its mind.
  (y, is_pressed) = each((20.0, true), (-40.0, false))
  tab.finger_down("Even it out", 50.0, 20.0, finger: 2)
  if not is_pressed { tab.finger_move("Even it out", 50.0, y, finger: 2) }
  tab.finger_up(finger: 2)
  wait(500ms)
  expect tab.is_disabled("Even it out") == is_pressed and sight(tab, 40, 58) == :sunken_glove
}

// A control is found by its place on the page, so that it can be pressed even if it's grayed out.
fn middle_of(tab: BrowserTab, control: Str) -> (F64, F64) {
  // The switch's words are pressed, and not its box, since a label has ways of its own.
  target = if control == "See the grains" { css("label") } else { "{control}" }
  (box, page) = (tab.bounding_box(target), tab.bounding_box(css("main")))
  (box.x + box.width / 2.0 - page.x, box.y + box.height / 2.0 - page.y)
}

fn click_over(tab: BrowserTab, control: Str) {
  (x, y) = middle_of(tab, control)
  tab.point_at(css("main"), x, y)
  tab.pointer_down()
  tab.pointer_up()
}

test "the space bar keeps a finger down through double clicks on the chores, and See the grains" {
  set_time_limit(120s)
  tab = open_tray()
  spill(tab)
  use_tool(tab, "Water", 120, 62, held_for: 300ms)
  tab.click("Finger")
  expect tab.is_enabled("Even it out")
  tab.focus(canvas())
  point(tab, 40, 66)
  tab.key_down("space")
  wait(500ms)
  top = tab.bounding_box(canvas()).y
  for control in ["Even it out", "Even it out", "Wipe up", "Wipe up"] {
    click_over(tab, control)
    tab.key_repeat("space")
    wait(100ms)
    expect sight(tab, 40, 58) == :sunken_glove
  }

  click_over(tab, "See the grains")
  tab.key_repeat("space")
  hold_keys(tab, ["right"], 1s)
  expect tab.bounding_box(canvas()).y == top and figure(tab, "spilled") == 0

  // In the close-up, grains are drawn over a finger that's down.
  expect sights_across(tab, 50, 54, 58).has(:liquid) and sight(tab, 52, 44) == :glove
  tab.key_up("space")
  wait(100ms)
  expect not sights_across(tab, 51, 53, 58).has(:liquid) and tab.is_checked("See the grains")
}

fn tap_over(tab: BrowserTab, control: Str) {
  (x, y) = middle_of(tab, control)
  tab.finger_down(css("main"), x, y, finger: 2)
  tab.finger_up(finger: 2)
  wait(100ms)
}

test "a second finger wipes up, switches the view and chooses a tool, which ends the hold" {
  set_time_limit(120s)
  tab = open_tray(has_touch_screen: true)
  spill(tab)
  touch(tab, 40, 66)
  wait(500ms)
  tap_over(tab, "Wipe up")
  expect figure(tab, "spilled") == 0
  for is_on in [true, false] {
    tap_over(tab, "See the grains")
    expect tab.is_checked("See the grains") == is_on
  }

  expect sight(tab, 40, 58) == :sunken_glove
  tap_over(tab, "Punch")
  expect tab.texts(css("[aria-pressed=true]")) == ["Punch"] and sight(tab, 40, 64) == :glove

  tab.finger_up()
  tab.tap("See the grains")
  expect tab.is_checked("See the grains")
}

// What holds the tool, and what presses the controls meanwhile.
type Hands = space_and_mouse | space_and_finger | mouse_and_finger | finger_and_mouse | two_fingers

fn Hands.take_hold(self, tab: BrowserTab, x: F64, y: F64) {
  match self {
    :space_and_mouse | :space_and_finger => {
      tab.focus(canvas())
      point(tab, x, y)
      tab.key_down("space")
    }
    :mouse_and_finger => press(tab, x, y)
    :finger_and_mouse | :two_fingers => touch(tab, x, y)
  }
}

fn Hands.operate(self, tab: BrowserTab, control: Str) {
  if self is :space_and_mouse | :finger_and_mouse {
    click_over(tab, control)
  } else {
    tap_over(tab, control)
  }

  if self is :space_and_mouse | :space_and_finger { tab.key_repeat("space") }
  wait(100ms)
}

fn Hands.lift(self, tab: BrowserTab) {
  match self {
    :space_and_mouse | :space_and_finger => tab.key_up("space")
    :mouse_and_finger => tab.pointer_up()
    :finger_and_mouse | :two_fingers => tab.finger_up()
  }
}

test "however a tool is held, each control does its job once, and only some end the hold" {
  set_time_limit(120s)
  hands = each(Hands.all)
  (ender, chosen) = each(("Start over", "Water"), ("Punch", "Punch"), ("Roll a firm ball", "Roll"))
  tab = open_tray(has_touch_screen: true)
  use_tool(tab, "Water", 120, 62, held_for: 300ms)
  expect tab.is_enabled("Even it out")

  // Over the bare table, the jug's stream shows that it's held, and wets nothing.
  hands.take_hold(tab, 5, 25)
  var is_held = true, is_close_up = false
  for control in [
    "Even it out",
    "Even it out",
    "Wipe up",
    "See the grains",
    "Water",
    ender,
    "See the grains",
  ] {
    hands.operate(tab, control)
    if control == ender { is_held = false }
    if control == "See the grains" { is_close_up = not is_close_up }
    expect sights_across(tab, 3, 7, 42).has(:water) == is_held
    expect tab.is_checked("See the grains") == is_close_up and tab.is_disabled("Even it out")
  }

  hands.lift(tab)
  wait(100ms)
  expect not tab.is_checked("See the grains") and tab.texts(css("[aria-pressed=true]")) == [chosen]
}

type Tap = plain | slid_off | outlasting_the_hold | begun_before_the_hold

test "a tap beside another finger counts once whichever lands or lifts first, unless it slides off" {
  set_time_limit(120s)
  tap = each(Tap.all)
  tab = open_tray(has_touch_screen: true)
  for control in ["See the grains", "Punch"] {
    if tap != :begun_before_the_hold { touch(tab, 7, 7) }
    tab.finger_down(control, 10.0, 10.0, finger: 2)
    if tap == :begun_before_the_hold { touch(tab, 7, 7) }
    if tap == :slid_off { tab.finger_move(control, 10.0, 80.0, finger: 2) }
    if tap == :outlasting_the_hold { tab.finger_up() }
    tab.finger_up(finger: 2)
    if tap != :outlasting_the_hold { tab.finger_up() }
    wait(100ms)
  }

  expect tab.is_checked("See the grains") == (tap != :slid_off)
  expect tab.texts(css("[aria-pressed=true]"))
    == [if tap == :slid_off { "Finger" } else { "Punch" }]
}

test "Start over ends a finger's hold, so that another can press before the first has lifted" {
  set_time_limit(120s)
  tab = open_tray(has_touch_screen: true)
  touch(tab, 40, 66)
  tap_over(tab, "Start over")
  touch(tab, 100, 66, finger: 2)
  wait(500ms)
  expect sight(tab, 40, 58) == :liquid and sight(tab, 100, 58) == :sunken_glove
}

// The dropper's pink drop hangs right at the pointer, and shows where that is.
fn open_with_dropper_at(x: F64, y: F64) -> BrowserTab {
  tab = open_tray()
  pick_up(tab, "Color")
  point(tab, x, y)
  tab
}

test "opposite arrows cancel out, and a diagonal is no faster than a straight line" {
  set_time_limit(120s)
  tab = open_with_dropper_at(40, 30)
  hold_keys(tab, ["left", "right"], 1s)
  expect sight(tab, 40, 30) == :red
  hold_keys(tab, ["right", "down"], 2s)
  expect sight(tab, 57, 47) == :red and sight(tab, 64, 54) == :liquid
}

test "with Ctrl, Alt or Meta held, the arrows move nothing and Space presses nothing" {
  set_time_limit(120s)
  modifier = each("ctrl", "alt", "meta")
  tab = open_with_dropper_at(40, 30)
  hold_keys(tab, [modifier, "right"], 1s)
  hold_keys(tab, [modifier, "space"], 200ms)
  expect sight(tab, 40, 30) == :red and sight(tab, 40, 56) == :liquid

  hold_keys(tab, ["space"], 200ms)
  expect sight(tab, 40, 56) == :red
}

test "the arrow keys don't move a hand that the mouse is holding" {
  set_time_limit(120s)
  tab = open_tray()
  tab.focus(canvas())
  press(tab, 40, 66)
  hold_keys(tab, ["right"], 1s)
  expect tab.is_focused(canvas())
  expect sight(tab, 40, 58) == :sunken_glove and sight(tab, 52, 58) == :liquid
}

test "a click on the heading leaves the keys in charge of a finger that Space is holding" {
  set_time_limit(120s)
  tab = open_tray()
  tab.focus(canvas())
  point(tab, 40, 66)
  tab.key_down("space")
  wait(500ms)
  tab.click(css("h1"))
  wait(100ms)
  expect sight(tab, 40, 58) == :sunken_glove

  hold_keys(tab, ["right"], 1s)
  wait(200ms)
  expect sight(tab, 52, 58) == :sunken_glove and sight(tab, 40, 58) != :sunken_glove
  tab.key_up("space")
  wait(100ms)
  expect sight(tab, 52, 58) == :glove
}

test "with no tool held, a click on Even it out leaves the focus, and one on Wipe up takes it" {
  set_time_limit(120s)
  tab = open_tray()
  spill(tab)
  use_tool(tab, "Water", 120, 62, held_for: 300ms)
  tab.focus(canvas())
  tab.click("Even it out")
  expect tab.is_focused(canvas())
  tab.click("Wipe up")
  expect not tab.is_focused(canvas())
}
