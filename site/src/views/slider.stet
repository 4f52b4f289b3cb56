// A slider that a finger can scroll from. The browser's own jumps to a finger as soon as it lands.
import browser
import ../taps

pub view Slider(now: Int, on.slide: Int, ...input) {
  var field: HTMLInputElement? = none
  live finger = taps.finger<Int>(on.tap: on.slide(value))

  fn slide(wanted: Int) {
    if not @finger.is_in_doubt { return on.slide(wanted) }
    @finger.hold_back(wanted)
    if @field is some(field) { field.value = "{now}" }
  }

  // The browser can go on moving the knob after it has canceled the pointer, until the touch ends.
  <input
    type="range"
    value={now}
    on.mount={@field = element}
    on.input={slide(value)}
    on.pointerdown={@finger.land(event)}
    on.pointermove={@finger.follow(event)}
    on.pointerup={@finger.lift()}
    on.pointercancel={@finger.start_scrolling()}
    on.touchend={@finger.forget()}
    on.touchcancel={@finger.forget()}
    ...
  />
}
