import random
import ./physics/vector { Vector }
import ./play/helpers { Player }
import ./play/tray { Tool }

// Someone with a mouse, on a device whose frames take these times in turn, in milliseconds.
data Session {
  player: Player,
  frame_times: List<Int>,
  pointer: Vector,
  pacer: Pacer = Pacer(),
  frames: Int = 0,
  most_solid: Int = 0,
  most_tilt: F64 = 0.0,
}

fn Session.pressing(tool: Tool, pointer: Vector, take frame_times: List<Int>) -> Session {
  var player = Player.pressing(tool, pointer.x, pointer.y)
  player.wait(1.0)
  Session { player, frame_times, pointer }
}

// Lets a frame pass, in which the pointer heads for a place at this speed by the clock.
fn Session.frame(edit self, place: Vector, speed: F64) {
  milliseconds = F64(@frame_times[@frames % @frame_times.size])
  @frames += 1
  @pointer += (place - @pointer).limited_to(speed * milliseconds / 1000.0)
  ticks = @pacer.ticks_for(milliseconds)
  @player.tray.advance(ticks, @pointer, slowdown: @pacer.slowdown)
  @most_solid = max(@most_solid, @player.tray.paste.solid_count())
  @most_tilt = max(@most_tilt, @player.tray.hand?.tilt() else 0.0)
}

fn Session.move_to(edit self, place: Vector, speed: F64) {
  while not @pointer.is_within(0.001, place) { @frame(place, speed) }
}

// Whether the hand gets to the pointer within 150 frames.
fn Session.catches_up(edit self) -> Bool {
  for _ in 0..150 {
    if @player.hand_position().is_within(2.0, @pointer) { return true }
    @frame(@pointer, 0.0)
  }

  false
}

// Each run takes seconds, so there are only a few.
type Seed = Int where 0 <= it < 12

// Frames that come steadily or unevenly, but never more than a tenth of a second apart.
fn drawn_frame_times(seed: Seed) -> List<Int> {
  var rng = random.new(seed)
  List.filled_by(1 + seed % 4, _ => 100 - rng.below(1 + 8 * seed))
}

test "on any device, a gentle finger sinks wherever it goes, even just after a rush in the air" (
  seed: Seed,
) {
  set_time_limit(120s)
  var session = Session.pressing(:finger, Vector(20.0, 5.0), drawn_frame_times(seed))
  var rng = random.new(seed)
  session.move_to(Vector(41.0, 42.0), 40.0 + 200.0 * rng.float())

  // It may come out of the paste, and go back in.
  for y in [64.0, 40.0 + 25.0 * rng.float(), 64.0] {
    session.move_to(Vector(22.0 + 38.0 * rng.float(), y), 8.0 + 4.0 * rng.float())
  }

  expect session.catches_up() and session.most_solid == 0
}

test "on any device, a quick finger jams before it lifts, even just after a gentle stroke" (
  seed: Seed,
) {
  set_time_limit(120s)
  var session = Session.pressing(:finger, Vector(18.0, 62.8), drawn_frame_times(seed))
  var rng = random.new(seed)
  session.move_to(Vector(18.0 + 12.0 * rng.float(), 62.8), 12.0)
  session.move_to(Vector(66.0, 62.8), 40.0 + 60.0 * rng.float())
  expect session.most_solid > 100
}

test "on any device, a ladle that's carried gently arrives full, and only then tips" (seed: Seed) {
  set_time_limit(120s)
  var session = Session.pressing(:ladle, Vector(30.0, 60.0), drawn_frame_times(seed))
  var rng = random.new(seed)
  speed = 5.0 + 7.0 * rng.float()
  for place in [Vector(30.0, 25.0), Vector(55.0, 25.0)] { session.move_to(place, speed) }
  expect session.catches_up() and session.most_tilt == 0.0
  expect session.player.grains_near_hand(9.0) > 100

  for _ in 0..30 { session.frame(session.pointer, 0.0) }
  expect session.most_tilt > 0.0
}
