// Scrolling with a finger changes nothing.
import test_tabs { BrowserTab, css }
import ./playing { add_fences, choose, fences, open_phone, run_whole_batch, swipe }
import ./scene/vector { Vector, at }

with test_tabs

// The point that's this share of the way along a slider.
fn along(tab: BrowserTab, slider: Str, share: F64) -> Vector {
  box = tab.bounding_box(slider)
  at(box.width * share, box.height / 2.0)
}

fn open_golden_phone() -> BrowserTab {
  tab = open_phone(664)
  choose(tab, "Your own")
  add_fences(tab, [20, 55, 45, -20])
  run_whole_batch(tab)
  tab
}

test "a swipe up from a corner's slider scrolls the kitchen, and keeps the mold, star and dozen" {
  set_time_limit(120s)
  tab = open_golden_phone()
  tab.click("Reshape it")
  before = tab.bounding_box("Corner 1")
  swipe(tab, "Corner 1", along(tab, "Corner 1", 0.93), at(0.0, -150.0))
  expect tab.bounding_box("Corner 1").y < before.y and tab.value("Corner 1") == "60"
  tab.click("Done")
  expect tab.name_of(css(".medal")) == "Gold star" and tab.is_enabled("Same dozen again")
  tab.reload()
  tab.click("Reshape it")
  expect tab.value("Corner 1") == "60"
}

test "a swipe up from a fence's slider scrolls the page, and a drag sideways turns the fence" {
  set_time_limit(120s)
  (tab, slider) = (open_phone(664), "Slant of fence 2")
  tab.type(slider, "20")
  tab.hover(slider)
  before = tab.bounding_box(slider)
  swipe(tab, slider, along(tab, slider, 0.8), at(0.0, -150.0))
  expect tab.bounding_box(slider).y < before.y and fences(tab) == ["20° down"]
  swipe(tab, slider, along(tab, slider, 0.07), at(before.width, 0.0))
  expect fences(tab) == ["80° down"]
}
