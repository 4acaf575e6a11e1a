// The paste together with all that's been put in it, and what the player can do to them.
import ../physics/body { Body }
import ../physics/dye { Dye }
import ../physics/hardness
import ../physics/paste { Paste }
import ../physics/surface
import ../physics/vector { Vector }
import ../physics/wetness { starting_mix }
import ./gauge { Gauge }
import ./hand { Hand }
import ./marble { Marble }
import ./mixer { Mixer }
import ./stroke { Strokes }

const most_marbles = 12

pub type Tool = finger | fist | ladle | palm | marble | dropper | jug | sponge

pub type Command = press(tool: Tool, at: Vector) | release | wipe_up | even_out | start_over

pub type Tray {
  pub readonly paste: Paste,
  pub readonly hand: Hand? = none,
  pub readonly mixer: Mixer? = none,
  pub readonly marbles: List<Marble> = [],
  pub readonly marbles_dropped: Int = 0,
  pub readonly next_dye: Dye = :pink,
  pub readonly strokes: Strokes = Strokes(),
  pub readonly has_been_runny: Bool = false,
}
  // The limit is written out, so that a slip in `most_marbles` can't change the claim too.
  claim @marbles.size <= 12

pub fn Tray.new(take paste: Paste) -> Tray { Tray { paste } }

pub fn Tray.obey(edit self, command: Command) {
  // No command adds or removes a grain.
  claim @paste.grains.size == old @paste.grains.size

  // Start over leaves the starting mix, with nothing hard or loaded, and nothing in it that could
  // go on to make a mess.
  claim if command == :start_over {
    @paste.is_at_rest()
      and @hand is none
      and @marbles.is_empty()
      and not @has_been_runny
      and every wetness in @paste.wetnesses { wetness == starting_mix }
  }

  // Even it out keeps the total of water, and changes only the wetness of paste that isn't spilled.
  claim if command == :even_out {
    @paste.is_even()
      and @paste.water() == old @paste.water()
      and identical(self, Tray { ..old self, paste: @paste })
      and @paste.differs_only_in_water(old @paste)
      and every i, grain in @paste.grains {
        if @paste.dish.is_spilled(grain.position) {
          @paste.wetnesses[i] == (old @paste.wetnesses)[i]
        }
      }
  }

  // A drop of coloring changes nothing but the look, and stays on the dropper's side of the glass.
  claim if command is :press(:dropper, at) {
    @paste.differs_only_in_color(old @paste)
      and identical(@hand, old @hand)
      and identical(@marbles, old @marbles)
      and every i, grain in @paste.grains {
        @paste.dish.side_of(grain.position) == @paste.dish.side_of(at)
          or @paste.dyes[i] == (old @paste.dyes)[i]
      }
  }

  // Any other command may move grains, but changes no hardness, load, wetness or color. So no tool
  // can harden paste by itself. It has to push.
  claim if command is not :start_over | :even_out | :press(:dropper, _) {
    @paste.differs_only_in_motion(old @paste)
  }

  // Water and Sponge are at work from when they're pressed until they're let go, and no longer.
  claim match command {
    :press(:jug, _) => @mixer?.kind == :jug
    :press(:sponge, _) => @mixer?.kind == :sponge
    :wipe_up | :even_out => identical(@mixer, old @mixer)
    else => @mixer is none
  }

  match command {
    :press(tool, at) => @press(tool, at)
    :release => @release()
    :wipe_up => @paste.wipe_up()
    :even_out => @paste.even_out()
    :start_over => self = Tray(Paste(@paste.dish))
  }
}

fn Tray.press(edit self, tool: Tool, at: Vector) {
  @mixer = none
  match tool {
    :finger => {
      @strokes.judge()
      @hand = Hand.pointing(at, @paste.dish)
    }
    :fist => @hand = Hand.punching(at, @surface_y(at.x), @paste.dish)
    :ladle => @hand = Hand.scooping(at, @paste.dish)
    :palm => @hand = Hand.grabbing(at, @surface_y(at.x), @paste.dish)
    :marble => @drop_marble(at)
    :dropper => @drip(at)
    :jug => @mixer = Mixer(:jug, at)
    :sponge => @mixer = Mixer(:sponge, at)
  }
}

fn Tray.release(edit self) {
  @mixer = none
  if edit @hand is some(hand) { hand.release() }
}

fn Tray.surface_y(self, x: F64) -> F64 {
  surface.pool_y(@paste, x, @marbles.map(marble => marble.body))
}

// A drop that's let go in the air lands on the paste below.
fn Tray.drip(edit self, pointer: Vector) {
  side = @paste.dish.side_of(pointer)
  if side == :inside {
    landing = Vector(pointer.x, max(pointer.y, @surface_y(pointer.x) + 3.0))
    @paste.stain(@paste.dish.nearest_place_inside(landing, 1.0), side, @next_dye)
  } else if surface.spill_y(@paste, pointer) is some(y) {
    @paste.stain(Vector(pointer.x, y), side, @next_dye)
  }

  @next_dye = @next_dye.next()
}

fn Tray.drop_marble(edit self, pointer: Vector) {
  if @marbles.size == most_marbles { _ = @marbles.remove(0) }
  @marbles.push(Marble(pointer, @paste.dish, @marbles_dropped))
  @marbles_dropped += 1
}

// Lets these ticks pass, while the pointer moves steadily to a new place. By the clock, it took
// `slowdown` times as long as they do.
pub fn Tray.advance(edit self, ticks: Int, pointer: Vector, slowdown: F64 = 1.0) {
  claim @paste.grains.size == old @paste.grains.size

  // Each grain keeps its color, so coloring goes only where the paste does.
  claim @paste.dyes == old @paste.dyes

  // The total of water changes only while Water or Sponge is at work, and only in its direction.
  claim @mixer?.kind == old @mixer?.kind
  claim @paste.water() <= old @paste.water() or @mixer?.kind == :jug
  claim @paste.water() >= old @paste.water() or @mixer?.kind == :sponge

  start = @mixer?.pointer else @hand?.pursuit.pointer else pointer
  for done in 0..ticks {
    @tick(start + (pointer - start) * (F64(done + 1) / F64(ticks)), slowdown)
  }
}

fn Tray.tick(edit self, pointer: Vector, slowdown: F64) {
  claim @paste.grains.size == old @paste.grains.size
  claim every i, now in @paste.hardnesses {
    now == hardness.after_tick(
      (old @paste.hardnesses)[i],
      @paste.stresses[i].amount(),
      @paste.wetnesses[i],
    )
  }

  if @hand?.body.position is some(place) {
    surface_y = @surface_y(place.x)
    if edit @hand is some(hand) {
      hand.steer(pointer, surface_y, @paste.dish, slowdown: slowdown)
    }
  }

  if @mixer is not none {
    surface_y = @surface_y(pointer.x)
    if edit @mixer is some(mixer) { mixer.work(pointer, surface_y, edit @paste) }
    if Gauge.of(@paste).reading() == :runny { @has_been_runny = true }
  }

  for edit marble in @marbles { marble.tick(@paste) }

  var bodies = @bodies_with_hand_first()
  @paste.tick(edit bodies)
  if edit @hand is some(hand) { hand.body = bodies.remove(0) }
  for i, body in bodies { @marbles[i].body = body }

  @strokes.tick(@hand, @paste)
  if @hand?.is_gone() == true { @hand = none }
}

// The hand has to come first. It may be a bowl, a ring or a palm, and `body.collide` takes every
// body after the first for a disc.
fn Tray.bodies_with_hand_first(self) -> List<Body> {
  var bodies = @marbles.map(marble => marble.body)
  if @hand is some(hand) { bodies.insert(0, hand.body) }
  bodies
}
