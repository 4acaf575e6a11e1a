// What the player is doing, kept until the next frame passes it on to the tray.
import ./physics/dish { Dish }
import ./physics/vector { Vector }
import ./play/tray { Command, Tool }

// The dish is chosen once, since changing it would change how much paste there is.
pub var dish = if Window.size().0 < min(700, Window.size().1) { Dish.small } else { Dish.large }

pub var tool = Tool.finger
pub var shows_grains = false
pub var pointer = Vector(@dish.middle(), 44.0)

// The pointer that's down. There's only one hand, so any other is ignored until this one lifts.
var holder: Int? = none

var commands = List<Command>()

pub fn send(command: Command) { @commands.push(command) }
pub fn take_commands() -> List<Command> { replace(edit @commands, []) }

pub fn show_grains(is_on: Bool) { @shows_grains = is_on }

pub fn choose(choice: Tool) {
  if choice != @tool { let_go() }
  @tool = choice
}

pub fn pointer_down(event: PointerEvent) {
  if event.button != 0 or @holder is not none { return }
  @holder = event.id
  @pointer = place_of(event)
  send(:press(@tool, @pointer))
}

pub fn pointer_move(event: PointerEvent) {
  if @holder is none or @holder == event.id { @pointer = place_of(event) }
}

pub fn pointer_up(event: PointerEvent) {
  if @holder == event.id { let_go() }
}

fn place_of(event: PointerEvent) -> Vector {
  Vector(event.x, event.y) * (@dish.scene_width() / max(1.0, event.width))
}

fn let_go() {
  @holder = none
  send(:release)
}

// A button that's let go in another window is never reported.
task let_go_on_blur {
  loop {
    await Window.wait_for(["blur"])
    let_go()
  }
}
