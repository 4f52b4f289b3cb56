// A batch's buttons move the page, and the next tap isn't aimed at what's then under it.
import test_tabs { BrowserTab, css, wait }
import ./helpers {
  add_fences, counts, fences, open_page, plus, run_whole_batch, saves, scale, swipe, toggle_chart,
  touch_screen,
}
import ./rules/samples { down, up }
import ./scene/vector { Vector, at }

with test_tabs

const again = "Same dozen again"

// The spot is on the screen, however the page is scrolled.
fn tap_at(tab: BrowserTab, spot: Vector) {
  page = tab.bounding_box(css("html"))
  tab.finger_down(css("html"), spot.x - page.x, spot.y - page.y)
  tab.finger_up()
}

fn scroll_to_top(tab: BrowserTab) {
  tab.scroll_by(css(".tally"), 0.0, -2000.0)
  wait(1s)
}

// The Cordial has filled its box, and the page is scrolled to the top.
fn open_full_box() -> BrowserTab {
  tab = open_page(screen: touch_screen(390, 664))
  tab.click("Flip fence 2")
  run_whole_batch(tab)
  scroll_to_top(tab)
  tab
}

test "a double tap on Same dozen again builds nothing, and the repeat rides to its end" {
  set_time_limit(120s)
  tab = open_full_box()
  tap_at(tab, at(180.0, 415.0))
  wait(250ms)
  tap_at(tab, at(180.0, 415.0))
  expect fences(tab) == ["45° up"]
  wait(11s)
  expect counts(tab) == [12, 0, 0] and tab.has_text(css(".verdict"), "Last time: 12 packed.")
  spot = plus(tab, 5, up(45))
  tab.finger_down(css(".belt"), spot.x, spot.y)
  tab.finger_up()
  expect fences(tab) == ["45° up", "45° down"] and tab.is_visible("Remove fence 5")
}

// The finger slips a little, which is enough to turn a fence that it's holding.
fn tap_belt(tab: BrowserTab, spot: Vector) {
  tab.hover(css(".belt"))
  tab.finger_down(css(".belt"), spot.x, spot.y)
  tab.finger_move(css(".belt"), spot.x + 2.0, spot.y)
  tab.finger_up()
}

test "for half a second after any of the three buttons moves the page, no tap changes a fence" {
  set_time_limit(300s)
  button = each("Run a batch of 12", again, "Skip to the end")
  tab = open_page(screen: touch_screen(390, 664))
  tab.click("Clear")
  tab.click("Add fence 2")
  tab.click("Hint")
  toggle_chart(tab, 3)
  tab.click("Run a batch of 12")
  if button != "Skip to the end" { tab.click("Skip to the end") }
  tab.scroll_by(css(".belt"), -2000.0, 0.0)
  scroll_to_top(tab)
  saved = saves(tab)
  tab.tap(button)
  wait(100ms)
  tap_belt(tab, plus(tab, 3, down(45)))
  tap_belt(tab, plus(tab, 2, down(45)) + at(20.0, 0.0))
  expect saves(tab) == saved
  for control in [
    "Add fence 5", "Flip fence 2", "Remove fence 2", "Slant of fence 2", "80° up",
    css(".chart tbody td:nth-child(4)"), "Clear", "Do it", "Undo",
  ] {
    tab.tap(control)
    expect saves(tab) == saved
  }

  expect tab.value("Slant of fence 2") == "45"
  wait(450ms)
  tab.tap("Flip fence 2")
  expect fences(tab) == ["45° up"]
  tab.tap("Undo")
  expect fences(tab) == ["45° down"]
}

test "a tap on the trial piece's slider has to wait too" {
  set_time_limit(120s)
  tab = open_full_box()
  tab.tap(again)
  wait(100ms)
  tab.tap("Trial piece's angle")
  expect tab.is_visible("Trial piece at 70°") and tab.value("Trial piece's angle") == "70"
  wait(1s)
  tab.tap("Trial piece's angle")
  expect tab.is_visible("Trial piece at 0°") and tab.is_visible("Skip to the end")
}

test "a finger that lands within the half second builds nothing, however late it lifts" {
  set_time_limit(120s)
  tab = open_full_box()
  tab.tap(again)
  wait(450ms)
  spot = plus(tab, 5, up(45))
  tab.finger_down(css(".belt"), spot.x, spot.y)
  wait(1s)
  tab.finger_up()
  expect fences(tab) == ["45° up"]
}

test "a double click builds nothing either" {
  set_time_limit(120s)
  tab = open_full_box()
  for _ in 0..2 {
    page = tab.bounding_box(css("html"))
    tab.point_at(css("html"), 180.0 - page.x, 415.0 - page.y)
    tab.pointer_down()
    tab.pointer_up()
    wait(250ms)
  }

  expect fences(tab) == ["45° up"] and tab.is_visible("Skip to the end")
}

type Aimed = key | mouse | drag

test "a key, a mouse that has moved or a drag needn't wait, even after a tap that was ignored" {
  set_time_limit(120s)
  tab = open_full_box()
  tab.tap(again)
  wait(100ms)
  tab.tap("Remove fence 2")
  match each(Aimed.key, Aimed.mouse, Aimed.drag) {
    :key => tab.press_in("Flip fence 2", "enter")
    :mouse => tab.click("Flip fence 2")
    :drag => swipe(tab, css(".belt"), plus(tab, 2, up(45)), at(40.0, 40.0))
  }

  expect fences(tab) == ["45° down"]
}

// The belt fits this screen, but the card above it grows when the box is full.
test "a tap has to wait only if the page has moved, whether or not that was by scrolling" {
  set_time_limit(120s)
  tab = open_page(screen: touch_screen(1000, 1100))
  tab.tap("Run a batch of 12")
  wait(100ms)
  tab.tap("Flip fence 2")
  expect fences(tab) == ["45° up"]
  tab.tap("Run a batch of 12")
  before = tab.bounding_box(css(".belt"))
  tab.tap("Skip to the end")
  wait(100ms)
  tab.tap("Flip fence 2")
  expect fences(tab) == ["45° up"] and tab.bounding_box(css(".belt")).y > before.y
}

// These fences put station 4's + at the foot of the belt, and the card above shrinks when the full
// box is cleared away.
test "a tap on a + doesn't also press the control that its new fence moves under the finger" {
  set_time_limit(120s)
  tab = open_page(screen: touch_screen(390, 1100))
  tab.click("Remove fence 2")
  add_fences(tab, [80, 80, 80, none, -45])
  run_whole_batch(tab)
  wait(1s)
  spot = at(780.0, 400.0) * scale(tab, ".belt")
  tab.finger_down(css(".belt"), spot.x, spot.y)
  tab.finger_up()
  expect fences(tab)[3..] == ["45° down", "45° up"]
}
