// The things that a player is invited to try, and how to tell from the tray that one is happening.
import ../physics/dish { floor_y }
import ../physics/hardness { is_solid }
import ../physics/paste { Paste }
import ./census { Census }
import ./gauge { Gauge }
import ./hand { Hand, jamming_reach }
import ./tray { Tool, Tray }

pub table Feat | invitation: Str                 | tool: Tool {
  sink         | "Sink a finger to the bottom"   | :finger
  jam          | "Stir it until it turns solid"  | :finger
  crack        | "Crack it like plaster"         | :fist
  pour         | "Pour it from a ladle"          | :ladle
  ball         | "Roll a firm ball"              | :palm
  drown        | "Bounce a marble, and drown it" | :marble
  mess         | "Make a mess on the table"      | :ladle
  slide        | "Make it too runny to jam"      | :jug
  rescue       | "Rescue it with the sponge"     | :sponge
}

pub fn happening(tray: Tray) -> List<Feat> { Feat.all.filter(feat => feat.is_happening(tray)) }

fn Feat.is_happening(self, tray: Tray) -> Bool {
  paste = tray.paste
  match self {
    :sink => tray.hand is some(hand) and hand.pose() == :finger and is_at_bottom(hand)
    :jam => tray.hand is some(hand) and hand.pose() == :finger and is_jamming(hand, paste)
    :crack => paste.cracks.all.any(crack => crack.joints.size >= 6)
    :pour => tray.hand is some(hand) and hand.tilt() > 0.8
    :ball => tray.hand is some(hand)
      and hand.pose() == :palm
      and hand.is_settled()
      and is_jamming(hand, paste)
    :drown => tray.marbles.any(marble => marble.bounces == 1 and marble.is_drowned(paste))
    :mess => Census.of(paste).spilled >= 20
    :slide => tray.strokes.has_slid_through

    // Only the sponge can have taken the water out, since starting over forgets that it was runny.
    :rescue => tray.has_been_runny and Gauge.of(paste).reading() == :just_right
  }
}

fn is_at_bottom(hand: Hand) -> Bool { hand.is_settled() and hand.body.position.y > floor_y - 8.0 }

fn is_jamming(hand: Hand, paste: Paste) -> Bool {
  var solid = 0
  for i, grain in paste.grains {
    if not is_solid(paste.hardnesses[i]) { continue }
    if grain.position.is_within(jamming_reach, hand.body.position) { solid += 1 }
  }

  hand.pursuit.pace > 15.0 and solid > 100
}
