// Which station's chart is open, and where the player is in it. None of this is saved.
//
// The fences and the stars change only by way of Storage, so only the functions that choose a
// column may use that.
import widgets/list_keys
import ../rules/braid
import ../rules/chart { column_settings }
import ../rules/fence { Fence }
import ../rules/line { Line, Station }
import ../state/building
import ../state/game

pub var charted: Station? = none

// The column that has the focus. A column is known by its place, from the left.
var focused: Size? = none

pub live present: Size? = column_settings.find(try game.built.stations[try @charted])

// Tab stops at just one column, and the arrow keys go on from there.
pub live tab_stop: Size = @focused else @present else 0

// The column that's under the pointer, and the one that the keys have reached. Whichever the player
// moved last is previewed.
var pointed: Size? = none
var reached: Size? = none
pub live previewed: Size? = if @reached is none { @pointed } else { @reached }

pub data Preview { station: Station, setting: Fence }

pub live preview: Preview? = Preview {
  station: try @charted,
  setting: column_settings[try @previewed],
}

// What the braid shows. All else goes by the fences that are built.
pub live braided: Line = match @preview {
  some(shown) => game.built.with_fence(shown.station, shown.setting)
  none => game.built
}

pub live strands = braid.strands(game.piece, @braided.fences())

pub fn toggle(station: Station) {
  claim never uses Storage

  if @charted == station { close() } else { show(station) }
}

// The focus goes back to the chart's button, unless the player has taken it somewhere else.
pub fn close() {
  claim never uses Storage

  station = @charted else return
  show(none)
  if is_on_page(".chart:focus-within") { Window.focus("open-chart-{station}") }
}

fn is_on_page(selector: Str) -> Bool { not Window.find(selector, "id").is_empty() }

fn show(station: Station?) {
  @charted = station
  (@focused, @pointed, @reached) = (none, none, none)
}

// The pointer has to move, since opening a chart can scroll a column under one that's at rest.
pub fn point_at(place: Size) {
  claim never uses Storage

  (@pointed, @reached) = (place, none)
}

pub fn point_away() {
  claim never uses Storage

  @pointed = none
}

// A column that a click or a tap has focused is previewed only while it's pointed at.
pub fn focus(place: Size) {
  claim never uses Storage

  @focused = place
  if is_on_page(".chart :focus-visible") { reach(place) }
}

pub fn blur() {
  claim never uses Storage

  (@focused, @reached) = (none, none)
}

fn reach(place: Size) { (@pointed, @reached) = (none, place) }

pub fn press_key(event: KeyEvent) {
  move_by_key(event)
  choose_by_key(event)
}

fn move_by_key(event: KeyEvent) {
  claim never uses Storage

  if event.alt or event.ctrl or event.meta { return }
  move = list_keys.move_for(event.key, :row) else return
  event.prevent_default()
  next = list_keys.item_after(move, @focused else @present, column_settings.size, :stop, _ => true)
  if next is some(place) {
    reach(place)
    Window.focus("column-{place}")
    Window.scroll_into_view("column-{place}")
  }
}

// With no preview, these keys are left to press the column that has the focus, if any does.
fn choose_by_key(event: KeyEvent) {
  place = @previewed else return
  if event.key == "Enter" or (event.key == " " and @focused is not none) {
    event.prevent_default()

    // The key that opened the chart may still be down.
    if not event.repeat { choose(place) }
  }
}

pub fn choose(place: Size) {
  if @charted is some(station) { building.set_fence(station, column_settings[place]) }
}
