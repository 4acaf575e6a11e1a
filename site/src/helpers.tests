// Steps for the page's tests. Places are in the scene's units. On a wide screen the scene is 147
// across, the surface is near y = 51, and the floor is at y = 74.4.
import test_tabs { BrowserTab, TestColor, becomes_true, css, open_blank_tab, wait }

pub fn canvas() -> Text { css("canvas") }

// `size` is the window's, in pixels.
pub fn open_tray(size: (Int, Int)? = none, has_touch_screen: Bool = false) -> BrowserTab {
  tab = open_blank_tab()
  if has_touch_screen { tab.add_touch_screen() }
  if size is some((width, height)) { tab.resize(width, height) }
  tab.visit("/")

  // Half the frames give the same ticks, and are quicker to test.
  tab.set_frame_rate(30)
  wait(200ms)
  tab
}

fn pixels_per_unit(tab: BrowserTab) -> F64 { tab.bounding_box(canvas()).height / 84.0 }

pub fn point(tab: BrowserTab, x: F64, y: F64) {
  scale = pixels_per_unit(tab)
  tab.point_at(canvas(), x * scale, y * scale)
}

pub fn press(tab: BrowserTab, x: F64, y: F64) {
  point(tab, x, y)
  tab.pointer_down()
}

// Chooses a tool, holds it still with the mouse, and lets go. With no time given, that's a click.
pub fn use_tool(tab: BrowserTab, tool: Str, x: F64, y: F64, held_for: Duration = 0s) {
  tab.click(tool)
  press(tab, x, y)
  wait(held_for)
  tab.pointer_up()
}

pub fn touch(tab: BrowserTab, x: F64, y: F64, finger: Int = 1) {
  scale = pixels_per_unit(tab)
  tab.finger_down(canvas(), x * scale, y * scale, finger: finger)
}

pub fn slide(tab: BrowserTab, x: F64, y: F64, finger: Int = 1) {
  scale = pixels_per_unit(tab)
  tab.finger_move(canvas(), x * scale, y * scale, finger: finger)
}

pub fn hold_keys(tab: BrowserTab, keys: [Str], time: Duration) {
  for key in keys { tab.key_down(key) }
  wait(time)
  for key in keys { tab.key_up(key) }
}

// Presses a button by the keys, and then focuses the tray.
pub fn pick_up(tab: BrowserTab, button: Str) {
  tab.press_in(button, "enter")
  tab.focus(canvas())
}

pub fn color(tab: BrowserTab, x: F64, y: F64) -> TestColor {
  scale = pixels_per_unit(tab)
  tab.color_at(canvas(), x * scale, y * scale)
}

pub fn reading(tab: BrowserTab) -> Text { tab.texts(css(".mix [role=status]"))[0] }

pub fn figure(tab: BrowserTab, name: Str) -> Int {
  tab.texts(css(".{name} dd"))[0].replace(",", "").to_int() else panic("it isn't a number")
}

// A finger that's down is veiled by the paste, and one that's been lifted hovers in front of it.
pub type Sight =
  | liquid
  | solid
  | crack
  | glove
  | sunken_glove
  | red
  | water
  | wall
  | other(TestColor)

// What someone would take the color at this place to be.
pub fn sight(tab: BrowserTab, x: F64, y: F64) -> Sight {
  seen = color(tab, x, y)
  TestColor { r, g, b, .. } = seen
  if r > 235 and g > 165 and b < 90 { return :glove }
  if r > 135 and g > 165 and b < 125 { return :sunken_glove }
  if r < 130 and g > 170 and b > 245 { return :water }
  if r > 160 and g > 180 and b > 160 { return :solid }
  if r < 115 and g > 150 and g > b { return :liquid }
  if g < 150 and g > r + 15 and 0 <= g - b < 15 { return :crack }
  if r > g + 60 and r > b + 30 { return :red }
  if g < 115 and b > g and b > r { return :wall }
  :other(seen)
}

// All that's seen along a level line, at four places in each unit.
pub fn sights_across(tab: BrowserTab, left: Int, right: Int, y: F64) -> List<Sight> {
  List.filled_by((right - left) * 4, i => sight(tab, F64(left) + F64(i) / 4.0, y))
}

// The mean green and red in a patch of the pool that's six wide.
pub fn tone(tab: BrowserTab, left: F64) -> (Int, Int) {
  seen = List.filled_by(60, i => color(tab, left + F64(i) * 0.1, 58.0 + F64(i * 7 % 60) * 0.13))
  (seen.sum(it => Int(it.g)) / 60, seen.sum(it => Int(it.r)) / 60)
}

// Flings handfuls over the left wall until over 100 grains are spilled, and chooses the finger.
pub fn spill(tab: BrowserTab) {
  tab.click("Roll")
  while figure(tab, "spilled") <= 100 {
    press(tab, 55, 20)
    wait(800ms)
    point(tab, 20, 12)
    wait(130ms)
    tab.pointer_up()
    wait(1500ms)
  }

  tab.click("Finger")
}

// Holds Space and sweeps from side to side, until the gauge reads this word.
pub fn sweep_until(tab: BrowserTab, word: Str) {
  tab.key_down("space")
  for turn in 0..20 {
    keys = ["shift", if turn % 2 == 0 { "left" } else { "right" }]
    for key in keys { tab.key_down(key) }
    is_there = becomes_true(1400ms, () => reading(tab) == word)
    for key in keys { tab.key_up(key) }
    if is_there { break }
  }

  tab.key_up("space")
  expect reading(tab) == word
}
