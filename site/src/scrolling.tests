// Scrolling with a finger changes nothing.
import random
import test_tabs { BrowserTab, css, role, wait }
import ./helpers {
  choose, counts, fences, open_page, plus, run_whole_batch, saves, stars_shown, swipe, touch_screen,
  win_first_mold,
}
import ./rules/samples { down, up }
import ./scene/vector { Vector, at, toward }

with test_tabs

// The point that's this share of the way along a slider.
fn along(tab: BrowserTab, slider: Str, share: F64) -> Vector {
  box = tab.bounding_box(slider)
  at(box.width * share, box.height / 2.0)
}

// Leaves room for a swipe either way.
fn scroll_to(tab: BrowserTab, target: Str) {
  tab.hover(target)
  box = tab.bounding_box(target)
  for step in [at(box.x - 130.0, 0.0), at(0.0, box.y - 330.0)] {
    tab.scroll_by(target, step.x, step.y)
    wait(250ms)
  }
}

test "a swipe up from a corner's slider scrolls the kitchen, and keeps the mold, star and dozen" {
  set_time_limit(120s)
  tab = open_page(screen: touch_screen(390, 664))
  win_first_mold(tab)
  tab.click("Reshape it")
  before = tab.bounding_box("Corner 1")
  swipe(tab, "Corner 1", along(tab, "Corner 1", 0.93), at(0.0, -150.0))
  expect tab.bounding_box("Corner 1").y < before.y and tab.value("Corner 1") == "60"
  tab.click("Done")
  expect stars_shown(tab) == ["Your own gold"] and tab.is_enabled("Same dozen again")
  tab.reload()
  tab.click("Reshape it")
  expect tab.value("Corner 1") == "60"
}

test "a swipe up from a fence's slider scrolls the page, and a drag sideways turns the fence" {
  set_time_limit(120s)
  (tab, slider) = (open_page(screen: touch_screen(390, 664)), "Slant of fence 2")
  tab.type(slider, "20")
  scroll_to(tab, slider)
  before = tab.bounding_box(slider)
  swipe(tab, slider, along(tab, slider, 0.8), at(0.0, -150.0))
  expect tab.bounding_box(slider).y < before.y and fences(tab) == ["20° down"]
  swipe(tab, slider, along(tab, slider, 0.07), at(before.width, 0.0))
  expect fences(tab) == ["80° down"]
}

// The name of every slider that can be touched, so that one that's added later is tried too.
fn sliders(tab: BrowserTab, within: Str) -> List<Text> {
  names = tab.screen().split('<').list()[1..].map(field => Text(field.cut(':').0))
  names.filter(name => tab.count(css("{within} input[aria-label=\"{name}\"]")) == 1)
}

test "no swipe up or down from any slider changes what's shown or saved, even for a moment" {
  set_time_limit(300s)
  (within, count) = each((".bench", 5), (".kitchen", 10))
  tab = open_page(screen: touch_screen(390, 664))
  win_first_mold(tab)
  if within == ".kitchen" { tab.click("Reshape it") }
  (shown, saved) = (tab.screen(), saves(tab))
  swipes = [at(0.0, -90.0), at(0.0, 90.0), at(-50.0, -60.0), at(40.0, 40.0)]
  expect sliders(tab, within).size == count
  for number, slider in sliders(tab, within) {
    for turn, share in [0.15, 0.85] {
      scroll_to(tab, slider)
      from = along(tab, slider, share)
      to = from + swipes[(number + turn) % swipes.size]
      tab.finger_down(slider, from.x, from.y)
      expect tab.screen() == shown
      tab.finger_move(slider, to.x, to.y)
      tab.finger_up()
      expect tab.screen() == shown and saves(tab) == saved
    }
  }
}

test "a tap, a drag sideways, the mouse and the keys all set a slider, even after a swipe" {
  set_time_limit(300s)
  (slider, low, middle, high) = each(
    ("Slant of fence 1", 20, 50, 80),
    ("Trial piece's angle", -180, 0, 179),
    ("Corner 4", 30, 60, 90),
  )

  tab = open_page(screen: touch_screen(390, 664))
  win_first_mold(tab)
  if slider == "Corner 4" { tab.click("Reshape it") }
  scroll_to(tab, slider)
  tab.tap(slider)
  expect tab.value(slider) == "{middle}"
  (center, left, right) =
    (along(tab, slider, 0.5), along(tab, slider, 0.0), along(tab, slider, 1.0))
  tab.finger_down(slider, center.x, center.y)
  tab.finger_move(slider, right.x, right.y + 10.0)
  expect tab.value(slider) == "{high}"
  tab.finger_move(slider, left.x, left.y - 100.0)
  tab.finger_up()
  expect tab.value(slider) == "{low}"
  swipe(tab, slider, center, at(0.0, 40.0))
  tab.press_in(slider, "end")
  expect tab.value(slider) == "{high}"
  tab.point_at(slider, center.x, center.y)
  tab.pointer_down()
  expect tab.value(slider) == "{middle}"
  tab.point_at(slider, left.x, left.y + 60.0)
  tab.pointer_up()
  expect tab.value(slider) == "{low}"
}

test "a swipe from a + scrolls while the batch rides on, and a tap adds a fence" {
  set_time_limit(120s)
  (tab, belt) = (open_page(screen: touch_screen(390, 800)), css(".belt"))
  tab.click("Flip fence 2")
  tab.tap("Run a batch of 12")
  wait(1s)
  (spot, before) = (plus(tab, 4, up(45)), tab.bounding_box(belt))
  swipe(tab, belt, spot, at(150.0, 0.0))
  expect fences(tab) == ["45° up"] and tab.bounding_box(belt).x > before.x
  wait(10s)
  expect counts(tab) == [12, 0, 0]
  above = tab.bounding_box(belt).y
  swipe(tab, belt, spot, at(0.0, -150.0))
  expect fences(tab) == ["45° up"] and tab.bounding_box(belt).y < above
  tab.finger_down(belt, spot.x, spot.y)
  tab.finger_up()
  expect fences(tab) == ["45° up", "45° down"] and tab.is_visible("Remove fence 4")
}

test "wherever a swipe starts, off a built fence and whichever way it goes, it changes nothing" {
  set_time_limit(300s)
  (tab, belt) = (open_page(screen: touch_screen(390, 800)), css(".belt"))
  tab.click("Flip fence 2")
  run_whole_batch(tab)
  wait(1s)
  (shown, saved) = (tab.screen(), saves(tab))
  var rng = random.new(1)
  for number in [1, 3, 4, 5] {
    scroll_to(tab, "Add fence {number}")
    for (target, from) in [
      (belt, plus(tab, number, up(45))),
      (belt, plus(tab, number, up(45)) + at(15.0, 15.0)),
      (belt, plus(tab, number, up(45)) + at(0.0, 80.0)),
      (role(:button, "Add fence {number}"), at(20.0, 10.0)),
    ] {
      before = tab.bounding_box(belt)
      to = from + toward(360.0 * rng.float()) * 40.0
      tab.finger_down(target, from.x, from.y)
      expect tab.screen() == shown
      tab.finger_move(target, to.x, to.y)
      tab.finger_up()
      expect tab.screen() == shown and saves(tab) == saved
      if tab.bounding_box(belt) != before { scroll_to(tab, "Add fence {number}") }
    }
  }
}

// A test's page never glides, so it's sent what a flick would send: a cancel, and then a scroll.
test "a touch that stops a gliding page changes nothing, and the next tap does" {
  set_time_limit(300s)
  worktop = css("#worktop")
  target = each(css(".belt"), "Slant of fence 2", "Trial piece's angle", "Corner 1", worktop)
  tab = open_page(screen: touch_screen(390, 800))
  if target == "Corner 1" or target == worktop {
    choose(tab, "Your own")
    tab.click("Reshape it")
  }

  scroll_to(tab, target)
  spot = if target == css(".belt") { plus(tab, 3, down(45)) } else { along(tab, target, 0.78) }
  shown = tab.screen()
  tab.finger_down(target, spot.x, spot.y)
  tab.cancel_touch()
  tab.fire_event(target, "scroll")
  for is_gliding in [true, false] {
    tab.finger_down(target, spot.x, spot.y)
    tab.finger_move(target, spot.x + 2.0, spot.y)
    tab.finger_up()
    expect (tab.screen() == shown) == is_gliding
  }
}
