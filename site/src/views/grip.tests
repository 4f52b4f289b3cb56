import test_tabs { css }
import ../helpers { add_fence, fences, open_bare_belt, point, scale }

with test_tabs

test "pressing an empty pivot adds a fence, which turns with the pointer until it's let go" {
  tab = open_bare_belt("Cordial")
  point(tab, ".belt", 405.0, 224.0)
  tab.pointer_down()
  point(tab, ".belt", 402.0, 228.0)
  expect fences(tab) == ["45° down"] and tab.is_visible("Remove fence 2")
  point(tab, ".belt", 355.0, 137.0)
  expect fences(tab) == ["60° down"]
  point(tab, ".belt", 205.0, 230.0)
  expect fences(tab) == ["20° up"]
  point(tab, ".belt", 492.0, 274.0)
  tab.pointer_up()
  point(tab, ".belt", 355.0, 137.0)
  expect fences(tab) == ["30° down"]
}

test "dragging over the bare belt does nothing" {
  tab = open_bare_belt("Cordial")
  point(tab, ".belt", 300.0, 60.0)
  tab.pointer_down()
  point(tab, ".belt", 405.0, 224.0)
  tab.pointer_up()
  expect fences(tab) == []
}

test "Escape takes back a drag" {
  tab = open_bare_belt("Cordial")
  add_fence(tab, 1, 45)
  point(tab, ".belt", 155.0, 164.0)
  tab.pointer_down()
  point(tab, ".belt", 155.0, 284.0)
  expect fences(tab) == ["45° up"]
  tab.press("escape")
  point(tab, ".belt", 200.0, 300.0)
  tab.pointer_up()
  expect fences(tab) == ["45° down"]
}

test "a second finger is ignored, and an interrupted touch changes nothing" {
  tab = open_bare_belt("Cordial")
  add_fence(tab, 1, 30)
  unit = scale(tab, ".belt")
  tab.finger_down(css(".belt"), 215.0 * unit, 224.0 * unit)
  tab.finger_move(css(".belt"), 165.0 * unit, 311.0 * unit)
  tab.finger_down(css(".belt"), 600.0 * unit, 60.0 * unit, finger: 2)
  tab.finger_move(css(".belt"), 700.0 * unit, 400.0 * unit, finger: 2)
  expect fences(tab) == ["60° up"]
  tab.cancel_touch()
  expect fences(tab) == ["30° down"]
}

test "a finger on a + adds a fence as it lifts, unless it has strayed or been interrupted" {
  set_time_limit(120s)
  tab = open_bare_belt("Cordial")
  plus = at(215.0, 224.0) * scale(tab, ".belt")
  for (wander, is_interrupted, expected) in [(40.0, false, 0), (0.0, true, 0), (5.0, false, 1)] {
    tab.finger_down(css(".belt"), plus.x, plus.y)
    tab.finger_move(css(".belt"), plus.x + wander, plus.y)
    expect fences(tab) == []
    if is_interrupted { tab.cancel_touch() } else { tab.finger_up() }
    expect fences(tab).size == expected
  }

  expect fences(tab) == ["45° down"]
}
