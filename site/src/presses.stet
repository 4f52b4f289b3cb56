// Noticing a stray tap, which the player can't have aimed because the page had just moved.
import browser
import ./scene/touch { wobble }
import ./scene/vector { Vector, at }

const half_second = 500ms

// Whether whatever is being done now comes from one.
pub var is_stray = false

// Where the latest press landed on the screen.
var spot = at(0.0, 0.0)

pub action page_has_jumped() {
  restart if running

  await sleep(half_second)
}

// These hear each event before the control that it's for.
pub fn listen() {
  document.on_pointerdown(event => press(event), capture: true)
  document.on_pointermove(event => if is_elsewhere(event) { @is_stray = false }, capture: true)
  document.on_pointerup(_ => lift(), capture: true)
  document.on_pointercancel(_ => lift(), capture: true)
  document.on_keydown(_ => @is_stray = false, capture: true)
}

fn point_of(event: browser.PointerEvent) -> Vector { at(event.client_x, event.client_y) }

fn is_elsewhere(event: browser.PointerEvent) -> Bool { (point_of(event) - @spot).length() >= wobble }

// A mouse is stray only in a double click.
fn press(event: browser.PointerEvent) {
  lift.stop()
  is_aimed = event.pointer_type == "mouse" and is_elsewhere(event)
  @is_stray = page_has_jumped.running and not is_aimed
  @spot = point_of(event)
}

// A tap's click comes a moment after the finger has lifted.
action lift() {
  restart if running

  await sleep(half_second)
  @is_stray = false
}
