// The heavy work, which runs as Wasm. The paste stays in here, and the page gets a Frame to draw.
import ./physics/dish { Dish }
import ./physics/dye { Dye }
import ./physics/paste { Paste, grain_count }
import ./physics/vector { Vector }
import ./picture/close_up { CloseUp }
import ./picture/details { Bubble, Split }
import ./picture/field { Field }
import ./picture/lighting
import ./picture/outline
import ./play/census { Census }
import ./play/feats { Feat }
import ./play/gauge { Gauge }
import ./play/hand { Hand, Pose }
import ./play/marble
import ./play/mixer { Mixer }
import ./play/tray { Command, Tray }

pub unique type Engine { tray: Tray }

// The paste as a small picture of the whole scene, the shape to cut out of it, and its marks.
pub data Surface {
  pixels: List<u8>,
  width: Int,
  height: Int,
  outline: List<List<Vector>>,
  splits: List<Split>,
  bubbles: List<Bubble>,
}

pub type Look = smooth(Surface) | grainy(CloseUp)

pub data HandSight { pose: Pose, position: Vector, tilt: F64, pointer: Vector, is_held_back: Bool }

pub data MarbleSight { position: Vector, angle: F64, hue: Int }

pub data Frame {
  look: Look,
  hand: HandSight?,
  mixer: Mixer?,
  marbles: List<MarbleSight>,
  next_marble_hue: Int,
  next_dye: Dye,
  census: Census,
  gauge: Gauge,
  is_even: Bool,
  feats: List<Feat>,
}

export fn start(dish: Dish) -> Engine {
  claim result.tray.paste.grains.size == grain_count(dish)

  Engine { tray: Tray(Paste(dish)) }
}

export fn advance(
  edit engine: Engine,
  commands: [Command],
  ticks: Int,
  pointer: Vector,
  slowdown: F64,
) {
  claim engine.tray.paste.grains.size == old engine.tray.paste.grains.size

  // Unless the player starts over, only Water or Sponge, still held, can change the total of water.
  claim if not commands.has(:start_over) and engine.tray.mixer is none {
    engine.tray.paste.water() == old engine.tray.paste.water()
  }

  for command in commands { engine.tray.obey(command) }
  engine.tray.advance(ticks, pointer, slowdown: slowdown)
}

export fn frame(engine: Engine, shows_grains: Bool) -> Frame {
  claim result.census == Census.of(engine.tray.paste)
  claim result.gauge == Gauge.of(engine.tray.paste)
  claim result.is_even == engine.tray.paste.is_even()
  claim result.census.total() == engine.tray.paste.grains.size
  claim if result.look is :grainy(close_up) {
    close_up.liquid.size + close_up.solid.size == engine.tray.paste.grains.size
  }

  tray = engine.tray
  Frame {
    look: if shows_grains {
      :grainy(CloseUp.of(tray.paste))
    } else {
      :smooth(surface_of(tray.paste))
    },
    hand: tray.hand.map(sight_of),
    mixer: tray.mixer,
    marbles: tray.marbles.map(it => MarbleSight {
      position: it.body.position,
      angle: it.angle,
      hue: it.hue,
    }),
    next_marble_hue: marble.hue_of(tray.marbles_dropped),
    next_dye: tray.next_dye,
    census: Census.of(tray.paste),
    gauge: Gauge.of(tray.paste),
    is_even: tray.paste.is_even(),
    feats: feats.happening(tray),
  }
}

fn sight_of(hand: Hand) -> HandSight {
  HandSight {
    pose: hand.pose(),
    position: hand.body.position,
    tilt: hand.tilt(),
    pointer: hand.pursuit.pointer,
    is_held_back: hand.is_held_back(),
  }
}

fn surface_of(paste: Paste) -> Surface {
  field = Field(paste)
  Surface {
    pixels: lighting.shade(field),
    width: field.width,
    height: field.height,
    outline: outline.trace_loops(field),
    splits: details.splits(paste),
    bubbles: details.bubbles(paste),
  }
}
