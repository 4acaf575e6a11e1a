// Buttons and switches that still work while a tool is held. Use these, and not the plain tags.
import browser
import ./controls

// Whether another finger has joined the first. A browser makes no click of any of their taps.
var is_multi_touch = false

// The page passes on every pointer that lands on it.
pub fn note_landing(event: PointerEvent) {
  landing = browser.event_of(event.handle)?.as<browser.PointerEvent>() else return
  if event.touch { @is_multi_touch = not landing.is_primary }
}

fn is_clickless_tap(lifting: PointerEvent) -> Bool {
  is_on_control = 0.0 <= lifting.x <= lifting.width and 0.0 <= lifting.y <= lifting.height
  lifting.touch and is_on_control and @is_multi_touch
}

// While Space is down in the tray, a click leaves the focus there. Otherwise the tray would let go
// of its tool, and Space would go on to scroll the page, or to press the control a second time.
pub fn keep_focus(event: PointerEvent) {
  if controls.is_space_down { event.prevent_default() }
}

pub view Button(children: view(), on.press, ...button) {
  <button ... on.click={on.press()} on.pointerup={if is_clickless_tap(event) { on.press() }}>
    children()
  </button>
}

pub view Switch(label: Str, is_on: Bool, on.flip) {
  <label class="switch" on.pointerup={if is_clickless_tap(event) { on.flip() }}>
    <input type="checkbox" role="switch" checked={is_on} on.change={on.flip()}/>
    {label}
  </label>
}
