// Watches a finger's quick strokes, for one that wetted paste fails to stop.
import ../physics/grain { tick_seconds }
import ../physics/paste { Paste }
import ./gauge { reading_of }
import ./hand { Hand, jamming_reach }
import ./pursuit { quick_speed }

// A stroke has to go this far through wetted paste. It's judged when it ends, since it may yet jam.
const least_length = 10.0

// It ends once the finger has been slow for this long. A shorter lull may be just a gap between the
// pointer's reports, and paste that the finger has already struck takes a moment to set.
const ticks_to_end = 12

// The paste that a finger is in is judged by the grains within this distance. With fewer than this
// many there, it's only skimming.
const sample_radius = 6.0
const least_grains = 30

pub type Strokes {
  pub readonly has_slid_through: Bool = false,

  // These are about the stroke that's under way.
  wet_length: F64 = 0.0,
  has_jammed: Bool = false,
  ticks_left: Int = 0,
}

pub fn Strokes.new() -> Strokes { Strokes {} }

pub fn Strokes.tick(edit self, hand: Hand?, paste: Paste) {
  finger = hand else return @judge()
  is_quick = finger.pursuit.pace >= quick_speed
  @ticks_left = if is_quick { ticks_to_end } else { @ticks_left - 1 }
  if finger.pose() != :finger or @ticks_left <= 0 { return @judge() }

  speed = finger.body.velocity.length()
  if is_quick and speed >= quick_speed and is_in_wetted(finger, paste) {
    @wet_length += speed * tick_seconds
  }

  if paste.is_solid_near(finger.body.position, jamming_reach) { @has_jammed = true }
}

// Ends the stroke that's under way.
pub fn Strokes.judge(edit self) {
  is_clean = @wet_length >= least_length and not @has_jammed
  self = Strokes { has_slid_through: @has_slid_through or is_clean }
}

fn is_in_wetted(finger: Hand, paste: Paste) -> Bool {
  var count = 0, water = 0
  for i, grain in paste.grains {
    if not grain.position.is_within(sample_radius, finger.body.position) { continue }
    count += 1
    water += paste.wetnesses[i]
  }

  count >= least_grains and reading_of(water / count) is :thin | :runny
}
