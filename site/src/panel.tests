import test_tabs { BrowserTab, css, wait }
import ./helpers {
  figure, open_tray, pick_up, point, press, reading, sights_across, sweep_until, tone, use_tool,
}

with test_tabs

// Whether each part of the bar has its figure's share of the width, to within a pixel.
fn is_bar_to_scale(tab: BrowserTab, total: Int) -> Bool {
  whole = tab.bounding_box(css(".bar")).width
  ["liquid", "solid", "spilled"].all(name => {
    width = tab.bounding_boxes(css(".bar .{name}")).sum(box => box.width)
    (width - whole * F64(figure(tab, name)) / F64(total)).abs() < 1.0
  })
}

test "a punch moves grains from liquid to solid and back, and the total stays put" {
  set_time_limit(120s)
  tab = open_tray()
  expect tab.texts(css("dd")) == ["3,500", "0", "0"] and tab.is_disabled("Wipe up")
  use_tool(tab, "Punch", 70, 30)
  wait(300ms)
  expect 400 < figure(tab, "solid") and figure(tab, "liquid") == 3500 - figure(tab, "solid")
  expect tab.is_visible("3,500 grains, always") and is_bar_to_scale(tab, 3500)
  wait(2500ms)
  expect figure(tab, "solid") == 0 and is_bar_to_scale(tab, 3500)
}

// Where the gauge marks the driest grain, the mean and the wettest, in percent of its width.
fn marks(tab: BrowserTab) -> List<Int> {
  (track, mean) = (tab.bounding_box(css(".gauge")), tab.bounding_box(css(".mean")))
  middle = mean.x + mean.width / 2.0
  ends = tab.bounding_boxes(css(".range")).first().map(box => (box.x, box.x + box.width))
  (left, right) = ends else (middle, middle)
  [left, middle, right].map(x => (100.0 * (x - track.x) / track.width).round().to_int_clamped())
}

test "the gauge marks the mean and the range, and names the mean, until the player starts over" {
  set_time_limit(120s)
  tab = open_tray()
  expect reading(tab) == "Just right" and marks(tab) == [50, 50, 50]
  (tool, word) = each(("Water", "Thin"), ("Sponge", "Thick"))

  // Each of these takes a little under a sixth of the paste to its limit.
  for x in [30.0, 55.0] { use_tool(tab, tool, x, 62, held_for: 1500ms) }
  wait(100ms)
  [low, mean, high] = marks(tab) else panic("there are three")
  expect (low, high) == if tool == "Water" { (50, 100) } else { (0, 50) }
  expect 13 <= (if tool == "Water" { mean - 50 } else { 50 - mean }) <= 19
  expect reading(tab) == word and tab.attribute(css("[role=meter]"), "aria-valuetext") == word

  tab.click("Start over")
  wait(100ms)
  expect reading(tab) == "Just right" and marks(tab) == [50, 50, 50]
}

test "on a phone the small dish fits, and paste that's flung out of it can be wiped up" {
  set_time_limit(120s)
  tab = open_tray(size: (390, 800))
  expect not tab.overflows_horizontally(css("html"))

  // This coloring is still there after the wipe.
  use_tool(tab, "Color", 55, 70)
  tab.click("Roll")
  press(tab, 25, 20)
  wait(1s)
  point(tab, 70, 15)
  wait(100ms)
  tab.pointer_up()
  wait(1s)
  expect figure(tab, "spilled") > 0 and tab.is_visible("1,680 grains, always")
  expect is_bar_to_scale(tab, 1680)
  expect tab.texts(css(".done")).has("Make a mess on the table")
  tab.click("Wipe up")
  wait(100ms)
  expect figure(tab, "spilled") == 0 and tab.is_visible("1,680 grains, always")
  expect sights_across(tab, 11, 71, 70).has(:red)
}

test "a thing to try picks up its tool, and is ticked only once it has really been done" {
  set_time_limit(120s)
  tab = open_tray()
  tab.click("Crack it like plaster")
  expect tab.texts(css("[aria-pressed=true]")) == ["Punch"] and tab.is_visible("0 of 9")
  press(tab, 70, 30)
  tab.pointer_up()
  wait(2s)
  expect tab.texts(css(".done")) == ["Crack it like plaster"] and tab.is_visible("1 of 9")
}

test "starting over is no rescue, and nor is a dab of the sponge afterward" {
  set_time_limit(120s)
  tab = open_tray()
  pick_up(tab, "Water")
  sweep_until(tab, "Runny")
  tab.click("Start over")
  use_tool(tab, "Sponge", 70, 60, held_for: 200ms)
  expect reading(tab) == "Just right" and tab.is_visible("0 of 9")
}

test "Start over keeps the ticks, the tool and the close-up, and a reload keeps none of them" {
  set_time_limit(120s)
  tab = open_tray()
  use_tool(tab, "Punch", 70, 30)
  wait(2s)
  tab.click("See the grains")
  tab.click("Start over")
  wait(100ms)
  expect tab.texts(css("dd")) == ["3,500", "0", "0"]
  expect tab.texts(css(".done")) == ["Crack it like plaster"]
  expect tab.texts(css("[aria-pressed=true]")) == ["Punch"] and tab.is_checked("See the grains")

  tab.reload()
  wait(100ms)
  expect tab.texts(css(".done")).is_empty() and tab.is_visible("0 of 9")
  expect tab.texts(css("[aria-pressed=true]")) == ["Finger"]
  expect not tab.is_checked("See the grains")
}

fn range_words(tab: BrowserTab) -> Text { tab.texts(css(".range-words")).join("") }

test "one press makes a dry end and a wet end look alike, and leaves the coloring" {
  set_time_limit(120s)
  tab = open_tray()
  expect tab.is_disabled("Even it out") and range_words(tab) == ""
  use_tool(tab, "Sponge", 22, 62, held_for: 2s)
  use_tool(tab, "Water", 125, 62, held_for: 2s)
  use_tool(tab, "Color", 70, 62, held_for: 100ms)
  wait(100ms)
  expect reading(tab) == "Just right" and marks(tab) == [0, 50, 100]
  expect range_words(tab) == "From Dry to Runny"
  expect tone(tab, 122).0 < tone(tab, 19).0 - 15

  tab.click("Even it out")
  for _ in 0..2 {
    wait(100ms)
    (left, right) = (tone(tab, 19), tone(tab, 122))
    expect (left.0 - right.0).abs() < 8 and (left.1 - right.1).abs() < 8
    expect sights_across(tab, 66, 74, 64).has(:red)
    tab.click("See the grains")
  }

  expect reading(tab) == "Just right" and marks(tab) == [50, 50, 50]
  expect tab.is_disabled("Even it out") and range_words(tab) == ""
  expect tab.bounding_box(css(".range")).width < 0.1
}

test "the keys reach Even it out, which ticks nothing, and go on from there" {
  set_time_limit(120s)
  tab = open_tray()
  for x in [22.0, 44.0] { use_tool(tab, "Water", x, 62, held_for: 1500ms) }
  wait(100ms)
  expect reading(tab) == "Thin" and range_words(tab) == "From Just right to Runny"
  tab.focus("Sponge")
  tab.press("tab")
  expect tab.is_focused("Even it out")
  tab.press(each("enter", "space"))
  wait(100ms)
  expect reading(tab) == "Thin" and tab.is_disabled("Even it out") and tab.is_visible("0 of 9")
  expect marks(tab).min() == marks(tab).max() and range_words(tab) == ""
  tab.press("tab")
  expect tab.is_focused("Start over")
}

test "on a phone, Even it out is under the gauge and easy to tap" {
  set_time_limit(120s)
  tab = open_tray(size: (360, 740), has_touch_screen: true)
  (box, gauge) = (tab.bounding_box("Even it out"), tab.bounding_box(css(".gauge")))
  expect box.width >= 200.0 and box.height >= 44.0 and box.y > gauge.y + gauge.height
  expect box.x + box.width <= 360.0 and not tab.overflows_horizontally(css("html"))
  use_tool(tab, "Water", 20, 62, held_for: 500ms)
  wait(100ms)
  expect tab.is_enabled("Even it out")
  tab.tap("Even it out")
  wait(100ms)
  expect tab.is_disabled("Even it out")
}

test "the line that names the range shifts nothing, and goes when the player starts over" {
  set_time_limit(120s)
  (width, height) = each((360, 740), (600, 900), (800, 380), (1400, 1000))
  tab = open_tray(size: (width, height))
  tab.click("Water")
  parts = css("canvas, button")
  before = tab.bounding_boxes(parts)

  use_tool(tab, "Water", 18, 62, held_for: 2s)
  wait(100ms)
  expect range_words(tab) == "From Just right to Runny" and tab.is_enabled("Even it out")
  expect tab.bounding_boxes(parts) == before and not tab.overflows_horizontally(css(".mix"))

  // A screen reader would skip it in either of these.
  expect tab.count(css("[aria-hidden=true] .range-words, [role=meter] .range-words")) == 0

  tab.click("Start over")
  wait(100ms)
  expect range_words(tab) == "" and tab.is_disabled("Even it out")
}

test "Water just outside the wall leaves the pool even, and just inside it doesn't" {
  set_time_limit(120s)
  tab = open_tray()
  use_tool(tab, "Water", 9, 62, held_for: 1500ms)
  wait(100ms)
  expect tab.is_disabled("Even it out")
  use_tool(tab, "Water", 11, 62, held_for: 1500ms)
  wait(100ms)
  expect tab.is_enabled("Even it out")
}
