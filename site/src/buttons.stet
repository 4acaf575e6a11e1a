// The controls, which still work while a tool is held, and don't make it let go. All that it takes
// is here and in buttons.css. So to add one, put a Button or a Switch anywhere in Main, and not the
// plain tag.
import browser
import ./controls

// Whether another finger has joined the first. A browser makes no click of any of their taps.
var is_multi_touch = false

// The page's outermost element, which hears every press, whether or not it's on a control.
pub view Main(children: view(), ...main) {
  <main ... on.pointerdown={note_landing(event)} on.mousedown={keep_focus_in_tray(event)}>
    children()
  </main>
}

// With `takes_focus={false}`, a click leaves the focus where it is even when no tool is held. A
// button doesn't need that to keep a tool held.
pub view Button(children: view(), on.press, takes_focus: Bool = true, ...button) {
  <button
    ...
    on.mousedown={if not takes_focus { event.prevent_default() }}
    on.click={on.press()}
    on.pointerup={if is_clickless_tap(event) { on.press() }}
  >
    children()
  </button>
}

pub view Switch(label: Str, is_on: Bool, on.flip) {
  <label class="switch" on.pointerup={if is_clickless_tap(event) { on.flip() }}>
    <input type="checkbox" role="switch" checked={is_on} on.change={on.flip()}/>
    {label}
  </label>
}

// While Space is down in the tray, a click leaves the focus there. Otherwise the tray would let go
// of its tool, and Space would go on to scroll the page, or to press the control a second time.
fn keep_focus_in_tray(event: PointerEvent) {
  if controls.is_space_down { event.prevent_default() }
}

fn note_landing(event: PointerEvent) {
  landing = browser.event_of(event.handle)?.as<browser.PointerEvent>() else return
  if event.touch { @is_multi_touch = not landing.is_primary }
}

fn is_clickless_tap(lifting: PointerEvent) -> Bool {
  is_on_control = 0.0 <= lifting.x <= lifting.width and 0.0 <= lifting.y <= lifting.height
  lifting.touch and is_on_control and @is_multi_touch
}
