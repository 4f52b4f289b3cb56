// Noticing a stray tap, which the player can't have aimed because the page had just jumped, or
// which was only to stop it from gliding.
import browser
import ./scene/touch { wobble }
import ./scene/vector { Vector, at }

const half_second = 500ms

// Whether the event that's being handled is part of a stray tap.
pub var is_stray = false

// Where the latest press landed on the screen.
var spot = at(0.0, 0.0)

// Whether the browser has taken that press over to scroll, and hasn't finished.
var is_scrolling = false

pub action page_has_jumped() {
  restart if running

  await sleep(half_second)
}

// A gliding page scrolls in every frame. Not all browsers say when it has stopped.
action glide() {
  restart if running

  await sleep(100ms)
}

// These hear each event before the control that it's for.
pub fn listen() {
  document.on_pointerdown(event => press(event), capture: true)
  document.on_pointermove(event => if is_elsewhere(event) { @is_stray = false }, capture: true)
  document.on_pointerup(_ => lift(is_swipe: false), capture: true)
  document.on_pointercancel(_ => lift(is_swipe: true), capture: true)
  document.on_scroll(_ => if @is_scrolling { glide() }, capture: true)
  document.on_scrollend(_ => end_scrolling(), capture: true)
  document.on_keydown(_ => @is_stray = false, capture: true)
}

fn point_of(event: browser.PointerEvent) -> Vector { at(event.client_x, event.client_y) }

fn is_elsewhere(event: browser.PointerEvent) -> Bool {
  (point_of(event) - @spot).length() >= wobble
}

// A mouse is stray only in a double click.
fn press(event: browser.PointerEvent) {
  lift.stop()
  is_aimed = event.pointer_type == "mouse" and is_elsewhere(event)
  @is_stray = (page_has_jumped.running or glide.running) and not is_aimed
  @spot = point_of(event)
  end_scrolling()
}

fn end_scrolling() {
  @is_scrolling = false
  glide.stop()
}

// A tap's click comes a moment after the finger has lifted.
action lift(is_swipe: Bool) {
  restart if running

  @is_scrolling = is_swipe
  await sleep(half_second)
  @is_stray = false
}
