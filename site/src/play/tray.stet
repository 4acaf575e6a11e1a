// The paste together with all that's been put in it, and what the player can do to them.
import ../physics/body { Body }
import ../physics/dish { Dish }
import ../physics/paste { Paste }
import ../physics/vector { Vector }
import ./hand { Hand }

pub type Tool = finger | fist

pub type Command = press(tool: Tool, at: Vector) | release

pub type Tray { pub readonly paste: Paste, pub readonly hand: Hand? = none }

pub fn Tray.new(dish: Dish) -> Tray { Tray { paste: Paste(dish) } }

pub fn Tray.obey(edit self, command: Command) {
  claim @paste.grains.size == old @paste.grains.size

  // No tool can harden paste by itself. It has to push.
  claim @paste.hardnesses == old @paste.hardnesses

  match command {
    :press(tool, at) => @press(tool, at)
    :release => if edit @hand is some(hand) { hand.release() }
  }
}

fn Tray.press(edit self, tool: Tool, at: Vector) {
  match tool {
    :finger => @hand = Hand(:finger, at, @paste.dish)
    :fist => @hand = Hand.punching(at, @paste.surface_y(at.x), @paste.dish)
  }
}

// Lets these ticks pass, while the pointer moves steadily to a new place.
pub fn Tray.advance(edit self, ticks: Int, pointer: Vector) {
  claim @paste.grains.size == old @paste.grains.size

  start = @hand?.aim else pointer
  for done in 0..ticks {
    @tick(start + (pointer - start) * (F64(done + 1) / F64(ticks)))
  }
}

fn Tray.tick(edit self, pointer: Vector) {
  claim @paste.grains.size == old @paste.grains.size

  var bodies = List<Body>()
  if edit @hand is some(hand) {
    hand.steer(pointer, @paste.dish)
    bodies.push(hand.body)
  }

  @paste.tick(edit bodies)
  if edit @hand is some(hand) { hand.body = bodies[0] }
  if @hand?.is_gone() == true { @hand = none }
}
