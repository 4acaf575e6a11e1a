// Turns the uneven time between frames into whole ticks.
import ./physics/grain { tick_seconds }

// A slow device gets slow motion, since catching up would only make its next frame later still.
const most_ticks_per_frame = 4

// `slowdown` is how many ticks the clock counted in the latest frame, for each one that was run.
pub type Pacer { ticks_owed: F64, pub readonly slowdown: F64 = 1.0 }

// Starting half a tick ahead keeps a little jitter in the frames from changing their counts.
pub fn Pacer.new() -> Pacer { Pacer { ticks_owed: 0.5 } }

pub fn Pacer.ticks_for(edit self, milliseconds: F64) -> Int {
  due = @ticks_owed + milliseconds / 1000.0 / tick_seconds
  @ticks_owed = due - due.floor()
  @slowdown = max(1.0, due.floor() / F64(most_ticks_per_frame))
  due.to_int_clamped(0, most_ticks_per_frame)
}

test "a second is 120 ticks on any ordinary screen" {
  frame_rate = each(30, 60, 75, 144, 240)
  var pacer = Pacer(), ticks = 0
  for _ in 0..frame_rate {
    ticks += pacer.ticks_for(1000.0 / F64(frame_rate))
    expect pacer.slowdown == 1.0
  }

  expect ticks == 120
}

test "time spent in another tab is dropped" {
  var pacer = Pacer()
  expect pacer.ticks_for(60_000.0) == 4 and pacer.slowdown == 1800.0
  expect pacer.ticks_for(16.7) == 2 and pacer.slowdown == 1.0
}
