// Which station's chart is open, and where the player is in it. None of this is saved.
import widgets/list_keys
import ../game
import ../rules/chart
import ../rules/line { Station }

pub var charted: Station? = none

// The column that has the focus. A column is known by its place, from the left.
var focused: Size? = none

pub live present: Size? = chart.settings.find(try game.built.stations[try @charted])

// Tab stops at just one column, and the arrow keys go on from there.
pub live tab_stop: Size = @focused else @present else 0

pub fn toggle(station: Station) {
  if @charted == station { close() } else { @charted = station }
}

// The focus goes back to the chart's button, unless the player has taken it somewhere else.
pub fn close() {
  station = @charted.take() else return
  @focused = none
  if not Window.find(".chart:focus-within", "id").is_empty() {
    Window.focus("open-chart-{station}")
  }
}

pub fn focus(place: Size?) { @focused = place }

pub fn press_key(event: KeyEvent) {
  if event.alt or event.ctrl or event.meta { return }
  move = list_keys.move_for(event.key, :row) else return
  event.prevent_default()
  next = list_keys.item_after(move, @focused else @present, chart.settings.size, :stop, _ => true)
  if next is some(place) { Window.focus("column-{place}") }
}

pub fn choose(place: Size) {
  if @charted is some(station) { game.set_fence(station, chart.settings[place]) }
}
