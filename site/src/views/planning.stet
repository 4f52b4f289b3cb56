// Which station's chart is open. None of this is saved.
import ../rules/line { Station }

pub var charted: Station? = none

pub fn toggle(station: Station) {
  if @charted == station { close() } else { @charted = station }
}

// The focus goes back to the chart's button, unless the player has taken it somewhere else.
pub fn close() {
  station = @charted.take() else return
  if not Window.find(".chart:focus-within", "id").is_empty() {
    Window.focus("open-chart-{station}")
  }
}
