// A batch's buttons move the page, and the next tap isn't aimed at what's then under it.
import test_tabs { BrowserTab, css, wait }
import ./playing { counts, fences, open_phone, plus, run_whole_batch }
import ./rules/samples { up }
import ./scene/vector { Vector, at }

with test_tabs

const again = "Same dozen again"

// The spot is on the screen, however the page is scrolled.
fn tap_at(tab: BrowserTab, spot: Vector) {
  page = tab.bounding_box(css("html"))
  tab.finger_down(css("html"), spot.x - page.x, spot.y - page.y)
  tab.finger_up()
}

fn scroll_to_top(tab: BrowserTab) {
  tab.scroll_by(css(".tally"), 0.0, -2000.0)
  wait(1s)
}

// The Cordial has filled its box, and the page is scrolled to the top.
fn open_full_box() -> BrowserTab {
  tab = open_phone(664)
  tab.click("Flip fence 2")
  run_whole_batch(tab)
  scroll_to_top(tab)
  tab
}

test "a double tap on Same dozen again builds nothing, and the repeat rides to its end" {
  set_time_limit(120s)
  tab = open_full_box()
  tap_at(tab, at(180.0, 415.0))
  wait(250ms)
  tap_at(tab, at(180.0, 415.0))
  expect fences(tab) == ["45° up"]
  wait(11s)
  expect counts(tab) == [12, 0, 0] and tab.has_text(css(".verdict"), "Last time: 12 packed.")
  spot = plus(tab, 5, up(45))
  tab.finger_down(css(".belt"), spot.x, spot.y)
  tab.finger_up()
  expect fences(tab) == ["45° up", "45° down"] and tab.is_visible("Remove fence 5")
}
