// What the player is doing, kept until the next frame passes it on to the tray.
import ./physics/dish { Dish, scene_height }
import ./physics/grain { tick_seconds }
import ./physics/vector { Vector }
import ./play/tray { Command, Tool }

// The arrow keys move the pointer slowly enough to sink, or with Shift, quickly enough to jam.
const gentle_key_speed = 12.0
const quick_key_speed = 90.0

table Arrow | key: Str     | x: F64 | y: F64 {
  left      | "ArrowLeft"  | -1.0   | 0.0
  right     | "ArrowRight" | 1.0    | 0.0
  up        | "ArrowUp"    | 0.0    | -1.0
  down      | "ArrowDown"  | 0.0    | 1.0
}

type Holder = pointer(id: Int) | space_bar

// The dish is chosen once, since changing it would change how much paste there is.
pub var dish = if Window.size().0 < min(700, Window.size().1) { Dish.small } else { Dish.large }

pub var tool = Tool.finger
pub var shows_grains = false
pub var pointer = Vector(@dish.middle(), 44.0)

// What's holding the hand down. There's only one hand, so any other is ignored until this lifts.
var holder: Holder? = none

var arrows_held = List<Arrow>()
var is_shift_held = false

// Whether Space is down in the tray, even if it no longer holds anything.
pub var is_space_down = false

var commands = List<Command>()

pub fn send(command: Command) { @commands.push(command) }
pub fn take_commands() -> List<Command> { replace(edit @commands, []) }

pub fn switch_view() { @shows_grains = not @shows_grains }

pub fn choose(choice: Tool) {
  if choice != @tool { let_go() }
  @tool = choice
}

pub fn start_over() {
  let_go()
  send(:start_over)
}

pub fn pointer_down(event: PointerEvent) {
  if event.button != 0 or @holder is not none { return }
  @pointer = place_of(event)
  take_hold(:pointer(event.id))
}

pub fn pointer_move(event: PointerEvent) {
  if @holder is none or @holder == Holder.pointer(event.id) { @pointer = place_of(event) }
}

pub fn pointer_up(event: PointerEvent) {
  if @holder == Holder.pointer(event.id) { let_go() }
}

// Whether it's a mouse, a pen or a finger that holds the hand down.
pub fn is_dragging() -> Bool { @holder is some(:pointer(_)) }

fn place_of(event: PointerEvent) -> Vector {
  Vector(event.x, event.y) * (@dish.scene_width() / max(1.0, event.width))
}

pub fn key_down(event: KeyEvent) {
  @is_shift_held = event.shift
  if event.ctrl or event.alt or event.meta { return }
  if Arrow.all.first_where(it => it.key == event.key) is some(arrow) {
    event.prevent_default()
    if not @arrows_held.has(arrow) { @arrows_held.push(arrow) }
  } else if event.key == " " {
    event.prevent_default()
    @is_space_down = true
    if not event.repeat and @holder is none { take_hold(:space_bar) }
  }
}

pub fn key_up(event: KeyEvent) {
  @is_shift_held = event.shift
  @arrows_held.retain(arrow => arrow.key != event.key)
  if event.key == " " { lift_space() }
}

// A key that's let go after the focus has moved on is never reported.
pub fn forget_keys() {
  @arrows_held.clear()
  lift_space()
}

fn lift_space() {
  @is_space_down = false
  if @holder == Holder.space_bar { let_go() }
}

// Moves the pointer as far as the arrow keys take it in these ticks.
pub fn follow_arrows(ticks: Int) {
  if @arrows_held.is_empty() or is_dragging() { return }
  heading = Vector(@arrows_held.sum(arrow => arrow.x), @arrows_held.sum(arrow => arrow.y))
  speed = if @is_shift_held { quick_key_speed } else { gentle_key_speed }
  Vector { x, y } = @pointer + heading.limited_to(1.0) * (speed * F64(ticks) * tick_seconds)
  @pointer = Vector(x.clamp(0.0, @dish.scene_width()), y.clamp(0.0, scene_height))
}

fn take_hold(taker: Holder) {
  @holder = taker
  send(:press(@tool, @pointer))
}

fn let_go() {
  @holder = none
  send(:release)
}

// A button that's let go in another window is never reported.
task let_go_on_blur {
  loop {
    await Window.wait_for(["blur"])
    forget_keys()
    let_go()
  }
}
