// A slider that a finger can scroll from. The browser's own jumps to a finger as soon as it lands.
import browser
import ../presses
import ../scene/touch { Touch }

pub view Slider(now: Int, on.slide: Int, ...input) {
  var field: HTMLInputElement? = none
  var finger: Touch? = none

  // Where the knob would have jumped to, which counts only if the touch ends as a tap.
  var held_back: Int? = none

  fn press(event: PointerEvent) {
    @finger = Touch.of(event)
    @held_back = none
  }

  fn slide(wanted: Int) {
    if @finger is none or @finger?.course == :sideways { return on.slide(wanted) }
    @held_back = wanted
    if @field is some(field) { field.value = "{now}" }
  }

  fn lift() {
    is_tap = @finger.take()?.course == :still and not presses.is_stray
    if is_tap and @held_back is some(wanted) { on.slide(wanted) }
  }

  // The browser can go on moving the knob after it has canceled the pointer, until the touch ends.
  <input
    type="range"
    value={now}
    on.mount={@field = element}
    on.input={slide(value)}
    on.pointerdown={press(event)}
    on.pointermove={if edit @finger is some(it) { it.follow(event) }}
    on.pointerup={lift()}
    on.pointercancel={if edit @finger is some(it) { it.course = :scrolling }}
    on.touchend={@finger = none}
    on.touchcancel={@finger = none}
    ...
  />
}
