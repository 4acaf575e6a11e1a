// The page on a device with few frames a second. pacing.tests tries many more, without the page.
import test_tabs { wait }
import ./helpers { canvas, color, figure, hold_keys, open_tray, point, press, sight }

with test_tabs

test "on a slow device too, a mouse stroke at 12 a second by the clock sinks, and one at 40 jams" {
  set_time_limit(300s)
  (frame_rate, speed) = (each(10, 15, 30, 60), each(12, 40))
  tab = open_tray()
  press(tab, 53.5, 62.8)
  wait(3s)
  tab.set_frame_rate(frame_rate)

  // Under 30 frames a second, the finger needs as many frames to get there as it does at 30.
  var most_solid = 0
  for frame in 1..=40 * max(30, frame_rate) / speed + 15 {
    point(tab, 53.5 + min(40.0, F64(speed * frame) / F64(frame_rate)), 62.8)
    wait(1s / frame_rate)
    most_solid = max(most_solid, figure(tab, "solid"))
  }

  if speed == 12 {
    expect most_solid == 0 and sight(tab, 93.5, 58) == :sunken_glove
  } else {
    expect most_solid > 100
  }
}

test "on a slow device, a dot marks the pointer while the hand lags behind it" {
  set_time_limit(120s)
  tab = open_tray()
  tab.set_frame_rate(10)
  press(tab, 40, 30)
  for x in 41..=60 {
    point(tab, F64(x), 30)
    wait(100ms)
  }

  expect color(tab, 60, 30).b == 255
  wait(4s)
  expect sight(tab, 60, 30) == :glove
}

test "on a slow device, the arrow keys go in slow motion, and the hand keeps up with them" {
  set_time_limit(120s)
  tab = open_tray()
  tab.set_frame_rate(10)
  tab.focus(canvas())
  point(tab, 40, 30)
  tab.key_down("space")
  hold_keys(tab, ["shift", "right"], 1s)
  wait(500ms)
  expect sight(tab, 70, 30) == :glove
}
