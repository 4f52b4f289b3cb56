// Telling whether a press is a tap that the player meant. There are two ways for it not to be.
//
// It may be the start of a drag or a scroll, which a finger doesn't show until it moves or lifts.
// A control that would act as soon as it's pressed hands its events to a `finger`, which holds the
// action back, and hands it over if the touch ends as a tap.
//
// Or it may be stray. The player can't have aimed it, because the page had just jumped, or it was
// only to stop the page from gliding. `listen` judges each press before any control hears of it,
// and `is_stray` has the answer until that press is over. No control has to ask: a `finger` hands
// over no stray tap, and `saving.change` lets none change a fence or the mold.
import browser
import ./scene/vector { Vector, at }

// How far a tap may slip, in the screen's pixels. A browser has begun to scroll by then, if it's
// going to.
const wobble = 16.0

// A press that comes this soon after the page has jumped was aimed at what was there before.
const time_to_aim = 500ms

// A gliding page scrolls in every frame, so it has stopped if it's been still for this long.
const longest_scroll_gap = 100ms

// A tap's click comes a moment after the finger has lifted, and no later than this.
const longest_click_delay = 500ms

// The way that a finger set off. It stays so, wherever the finger goes next.
type Course = still | sideways | scrolling

type Touch { pointer: Int, start: Vector, course: Course = :still }

// A pen can scroll, as a finger does, and a mouse can't.
pub fn is_finger(press: PointerEvent) -> Bool { press.touch or press.pen }

fn Touch.follow(edit self, move: PointerEvent) {
  claim old @course == :still or @course == old @course

  step = at(move.client_x, move.client_y) - @start
  if move.id != @pointer or @course != :still or step.length() < wobble { return }
  @course = if step.x.abs() > step.y.abs() { :sideways } else { :scrolling }
}

// The latest finger to land on one control. A Wish is what a tap there would do.
pub helper finger<Wish: Copy + Owned>(on.tap: Wish) {
  var touch: Touch? = none
  var held_back: Wish? = none

  pub live pointer = @touch?.pointer

  // A mouse is taken at its word, and so is a finger once it has set off sideways.
  pub live is_in_doubt = @touch is not none and @touch?.course != :sideways

  pub fn land(press: PointerEvent) {
    start = at(press.client_x, press.client_y)
    @touch = if is_finger(press) { Touch { pointer: press.id, start } } else { none }
    @held_back = none
  }

  pub fn hold_back(wish: Wish) { @held_back = wish }

  pub fn follow(move: PointerEvent) {
    if edit @touch is some(it) { it.follow(move) }
  }

  pub fn lift() {
    is_tap = @touch.take()?.course == :still and not @is_stray
    if is_tap and @held_back is some(wish) { on.tap(wish) }
  }

  // The browser has taken the touch over. It's no tap, and it's in doubt until it's forgotten.
  pub fn start_scrolling() {
    if edit @touch is some(it) { it.course = :scrolling }
  }

  pub fn forget() { @touch = none }
}

// Whether the event that's being handled is part of a stray tap.
pub var is_stray = false

// Where the latest press landed on the screen.
var spot = at(0.0, 0.0)

// Whether the browser has taken that press over to scroll, and hasn't finished.
var is_scrolling = false

// These two are timers. They do nothing, and a press is stray if it lands while either is running.
action jump_timer() {
  restart if running

  await sleep(time_to_aim)
}

// Not all browsers say when a page has stopped gliding, so each scroll starts this again.
action glide_timer() {
  restart if running

  await sleep(longest_scroll_gap)
}

// Whatever moves the page under the player's finger has to call this.
pub fn note_jump() { jump_timer() }

// These hear each event before the control that it's for. A drag or a key is never stray.
pub fn listen() {
  document.on_pointerdown(event => judge(event), capture: true)
  document.on_pointermove(event => if is_elsewhere(event) { @is_stray = false }, capture: true)
  document.on_pointerup(_ => end_press(is_swipe: false), capture: true)
  document.on_pointercancel(_ => end_press(is_swipe: true), capture: true)
  document.on_scroll(_ => if @is_scrolling { glide_timer() }, capture: true)
  document.on_scrollend(_ => end_scrolling(), capture: true)
  document.on_keydown(_ => @is_stray = false, capture: true)
}

fn point_of(event: browser.PointerEvent) -> Vector { at(event.client_x, event.client_y) }

fn is_elsewhere(event: browser.PointerEvent) -> Bool {
  (point_of(event) - @spot).length() >= wobble
}

// A mouse is stray only in a double click.
fn judge(press: browser.PointerEvent) {
  end_press.stop()
  is_aimed = press.pointer_type == "mouse" and is_elsewhere(press)
  @is_stray = (jump_timer.running or glide_timer.running) and not is_aimed
  @spot = point_of(press)
  end_scrolling()
}

fn end_scrolling() {
  @is_scrolling = false
  glide_timer.stop()
}

// A stray press stays so until its click has come.
action end_press(is_swipe: Bool) {
  restart if running

  @is_scrolling = is_swipe
  await sleep(longest_click_delay)
  @is_stray = false
}
