// Playing with the keys alone.
import test_tabs { BrowserTab, becomes_true, css, wait }
import ./helpers { canvas, hold_keys, open_tray, pick_up, point, sight, sweep_until }
import ./play/feats { Feat }

with test_tabs

test "the keyboard alone can reach the tray and throw a punch" {
  set_time_limit(120s)
  tab = open_tray()
  tab.press_in("Punch", "enter")
  tab.press("shift+tab")
  tab.press("shift+tab")
  tab.press("space")
  wait(300ms)
  expect tab.texts(css(".solid dd")) != ["0"]
}

test "the arrow keys stop at the picture's edge, and are explained once the tray is tabbed to" {
  set_time_limit(120s)
  tab = open_tray()
  expect not tab.is_visible(css("#keys"))
  tab.press("tab")
  tab.press("tab")
  expect tab.is_visible(css("#keys"))
  hold_keys(tab, ["shift", "left"], 2s)
  hold_keys(tab, ["right"], 2500ms)
  expect sight(tab, 30, 40) == :glove
}

// The dropper's pink drop hangs right at the pointer, and shows where that is.
fn open_with_dropper_at(x: F64, y: F64) -> BrowserTab {
  tab = open_tray()
  pick_up(tab, "Color")
  point(tab, x, y)
  tab
}

test "opposite arrows cancel out, and a diagonal is no faster than a straight line" {
  set_time_limit(120s)
  tab = open_with_dropper_at(40, 30)
  hold_keys(tab, ["left", "right"], 1s)
  expect sight(tab, 40, 30) == :red
  hold_keys(tab, ["right", "down"], 2s)
  expect sight(tab, 57, 47) == :red and sight(tab, 64, 54) == :liquid
}

test "with Ctrl, Alt or Meta held, the arrows move nothing and Space presses nothing" {
  set_time_limit(120s)
  modifier = each("ctrl", "alt", "meta")
  tab = open_with_dropper_at(40, 30)
  hold_keys(tab, [modifier, "right"], 1s)
  hold_keys(tab, [modifier, "space"], 200ms)
  expect sight(tab, 40, 30) == :red and sight(tab, 40, 56) == :liquid

  hold_keys(tab, ["space"], 200ms)
  expect sight(tab, 40, 56) == :red
}

test "keys that are still down when the focus leaves the tray are let go" {
  set_time_limit(120s)
  tab = open_tray()
  tab.focus(canvas())
  hold_keys(tab, ["shift", "down"], 233ms)
  tab.key_down("space")
  wait(500ms)
  expect sight(tab, 73.5, 58) == :sunken_glove

  tab.key_down("right")
  tab.press("tab")
  wait(1s)
  expect sight(tab, 73.5, 58) == :glove
}

test "the plain arrow keys carry a full ladle, which pours only once they're let go" {
  set_time_limit(120s)
  tab = open_tray()
  pick_up(tab, "Scoop")
  point(tab, 30, 60)
  tab.key_down("space")
  wait(1s)
  hold_keys(tab, ["up"], 2917ms)
  hold_keys(tab, ["right"], 2083ms)
  expect tab.is_visible("0 of 9")
  expect [50.0, 55.0, 60.0].all(x => sight(tab, x, 28) == :liquid)

  wait(4s)
  expect tab.texts(css(".done")) == ["Pour it from a ladle"]
  expect [50.0, 55.0, 60.0].all(x => sight(tab, x, 28) != :liquid)
}

// The pointer starts at (73.5, 44), just above the middle of the pool.
fn do_by_keys(tab: BrowserTab, feat: Feat) {
  match feat {
    :sink => hold_keys(tab, ["space", "down"], 3s)
    :jam => {
      hold_keys(tab, ["down"], 1400ms)
      hold_keys(tab, ["space", "shift", "right"], 500ms)
    }
    :crack | :drown => tab.press("space")
    :pour => {
      hold_keys(tab, ["down"], 1200ms)
      tab.key_down("space")
      hold_keys(tab, ["up"], 3s)
    }
    :ball => {
      tab.key_down("space")
      for _ in 0..4 {
        for arrow in ["right", "left"] { hold_keys(tab, ["shift", arrow], 170ms) }
      }
    }
    :mess => {
      hold_keys(tab, ["down"], 1200ms)
      tab.key_down("space")
      hold_keys(tab, ["up"], 3s)
      hold_keys(tab, ["shift", "left"], 500ms)
      tab.key_up("space")
    }
    :slide => {
      for _ in 0..3 {
        hold_keys(tab, ["space"], 1200ms)
        hold_keys(tab, ["space", "left"], 1s)
      }

      pick_up(tab, "Finger")
      hold_keys(tab, ["shift", "down"], 200ms)
      hold_keys(tab, ["space", "shift", "right"], 333ms)
    }
    :rescue => {
      pick_up(tab, "Water")
      sweep_until(tab, "Runny")
      pick_up(tab, "Sponge")
      sweep_until(tab, "Just right")
    }
  }
}

test "each thing to try can be done with the keyboard alone" {
  set_time_limit(120s)
  feat = each(Feat.all)
  tab = open_tray()
  pick_up(tab, feat.invitation)
  do_by_keys(tab, feat)
  expect becomes_true(6s, () => tab.texts(css(".done")).has(feat.invitation))
}
