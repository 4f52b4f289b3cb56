import test_tabs { wait }
import ../helpers { add_fence, choose, color, fences, open_bare_belt }

with test_tabs

test "a fence is added, slanted, flipped and removed, and the belt shows it" {
  tab = open_bare_belt("Cordial")
  brass = "#e0a93b"
  add_fence(tab, 2, 30)
  wait(1s)

  // These points are 80 units back along the blade from the second pivot, which is at 405, 224.
  expect fences(tab) == ["30° down"] and color(tab, ".belt", 337.5, 181.0) == brass
  tab.click("Flip fence 2")
  wait(1s)
  expect fences(tab) == ["30° up"] and color(tab, ".belt", 337.5, 181.0) != brass
  wait(2s)
  expect color(tab, ".belt", 337.5, 267.0) == brass
  tab.click("Remove fence 2")
  wait(1s)
  expect fences(tab) == [] and color(tab, ".belt", 337.5, 267.0) != brass
}

test "each chocolate keeps its own fences" {
  tab = open_bare_belt("Cordial")
  add_fence(tab, 1, -60)
  choose(tab, "Fish")
  expect fences(tab) == []
  add_fence(tab, 1, 25)
  choose(tab, "Cordial")
  expect fences(tab) == ["60° up"] and tab.value("Slant of fence 1") == "60"
}
