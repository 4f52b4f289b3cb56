import test_tabs { css, role, wait }
import ./chart_helpers { rows }
import ./helpers {
  Screen, choose, counts, fences, open_bare_belt, open_page, stars_shown, toggle_chart,
}

with test_tabs

test "choosing a chocolate shows its card" {
  tab = open_page()
  expect tab.is_visible(role(:img, "Cordial, with 1 way to rest"))
  tab.click(role(:tab, "Heart"))
  expect tab.texts(css(".order h2")) == ["Heart"]
  expect tab.is_visible(role(:img, "Heart, with 3 ways to rest"))
}

test "the help opens and closes" {
  tab = open_page()
  tab.click("How it works")
  expect tab.has_text(role(:dialog), "balance point")
  expect tab.has_text(role(:dialog), "it must end exactly on the green line.")
  expect tab.has_text(role(:dialog), "Press Chart under a station")
  expect tab.has_text(role(:dialog), "Same dozen again. To see whether a change helped")
  tab.click("Back to the belt")
  expect tab.count(role(:dialog)) == 0
}

test "on a small phone, the help opens at its beginning" {
  tab = open_page(screen: Screen { width: 320, height: 568 })
  tab.click("How it works")
  expect tab.bounding_box(css(".help h2")).y > tab.bounding_box(role(:dialog)).y
}

test "on a laptop, the help fits without scrolling" {
  tab = open_page(screen: Screen { width: 1280, height: 800 })
  tab.click("How it works")
  (button, frame) = (tab.bounding_box("Back to the belt"), tab.bounding_box(role(:dialog)))
  expect button.y + button.height < frame.y + frame.height
}

test "a newcomer finds one fence, which only needs flipping" {
  tab = open_page()
  expect fences(tab) == ["45° down"] and tab.has_text(css(".exception"), "180° off")
  tab.click("Flip fence 2")
  expect tab.has_text(css(".exception"), "No exceptions.")
}

test "README.md's example wins the Drop, as it says" {
  set_time_limit(120s)
  tab = open_page()
  choose(tab, "Drop")
  expect tab.is_visible("Par: 2 fences")
  tab.click("Add fence 1")
  tab.press_in("Slant of fence 1", "home")
  expect fences(tab) == ["20° down"] and tab.name_of(css("#braid")).contains("then 2.")
  tab.click("Add fence 2")
  tab.type("Slant of fence 2", "70")
  tab.click(css(".flip", text: "70° down"))
  expect fences(tab) == ["20° down", "70° up"] and tab.has_text(css(".exception"), "No exceptions.")
  tab.click("Run a batch of 12")
  wait(12s)
  expect counts(tab) == [12, 0, 0] and tab.is_visible("A perfect box!")
  expect stars_shown(tab) == ["Drop gold"]
}

test "on a phone, only the bench scrolls sideways" {
  tab = open_bare_belt("Your own")
  tab.resize(390, 800)
  expect not tab.overflows_horizontally(css("html")) and tab.overflows_horizontally(css(".bench"))
  tab.click("Reshape it")
  expect not tab.overflows_horizontally(role(:dialog))
}

test "the counts still add up after random use" {
  set_time_limit(300s)
  tab = open_bare_belt("Fish")
  tab.run_random_steps(40)
  tab.press("escape")
  expect counts(tab).sum() == 12
}

test "every chocolate's card counts its ways to rest, which are the rows of its chart" {
  set_time_limit(120s)
  tab = open_bare_belt("Cordial")
  toggle_chart(tab, 1)
  for title in tab.texts(role(:tab)) {
    choose(tab, title)
    count = rows(tab).size
    ways = if count == 1 { "1 way" } else { "{count} ways" }
    expect tab.name_of(css(".order canvas")) == "{title}, with {ways} to rest"
  }
}
