import test_tabs { BoundingBox, BrowserTab, css, wait }
import ../chart_helpers { rows }
import ../helpers { Screen, choose, color, counts, open_page, run_whole_batch, toggle_chart }

with test_tabs

const instruction = "Drag a fence to turn it. Press a + to add one."

const phone = Screen { width: 390, height: 800 }

// Whether all of this part of the page shows, through the bench's frame and the window's.
fn is_in_view(tab: BrowserTab, screen: Screen, part: BoundingBox) -> Bool {
  bench = tab.bounding_box(css(".bench"))
  bench.x <= part.x
    and part.x + part.width <= bench.x + bench.width
    and 0.0 <= part.y
    and part.y + part.height <= F64(screen.height)
}

// The box and the bin under it reach from 1064, 12 to 1268, 438.
fn sees_the_box(tab: BrowserTab, screen: Screen) -> Bool {
  belt = tab.bounding_box(css(".belt"))
  unit = belt.width / 1280.0
  (x, y) = (belt.x + 1064.0 * unit, belt.y + 12.0 * unit)
  is_in_view(tab, screen, BoundingBox { x, y, width: 204.0 * unit, height: 426.0 * unit })
}

fn can_read_the_instruction(tab: BrowserTab, screen: Screen) -> Bool {
  tab.is_visible(instruction)
    and is_in_view(tab, screen, tab.bounding_box(css("p", text: instruction)))
}

fn has_painted_words(tab: BrowserTab) -> Bool {
  wait(500ms)
  List.filled_by(30, x => 440.0 + F64(x)).any(x => color(tab, ".belt", x, 36.0) < "#60")
}

test "on a phone, a newcomer can read the whole instruction" {
  tab = open_page(screen: phone)
  expect can_read_the_instruction(tab, phone) and not has_painted_words(tab)
}

test "on a phone, a newcomer sees the box fill" {
  set_time_limit(120s)
  tab = open_page(screen: phone)
  tab.click("Flip fence 2")
  tab.click("Run a batch of 12")
  while counts(tab)[2] == 12 { wait(250ms) }
  expect sees_the_box(tab, phone)
  wait(7s)
  expect counts(tab) == [12, 0, 0] and sees_the_box(tab, phone)
}

fn scroll_back(tab: BrowserTab) {
  tab.scroll_by(css(".bench"), -2000.0, 0.0)
  wait(500ms)
}

test "on any screen that's too narrow, running and skipping show the box, and the player can look away" {
  set_time_limit(300s)
  (width, height) = each((320, 568), (390, 800), (667, 375), (820, 1100))
  screen = Screen { width, height }
  tab = open_page(screen: screen)
  tab.click("Flip fence 2")

  // The second batch starts from a full box, when the card above the belt is taller.
  for _ in 0..2 {
    scroll_back(tab)
    expect not sees_the_box(tab, screen)
    tab.click("Run a batch of 12")
    wait(250ms)
    expect counts(tab)[2] == 12 and sees_the_box(tab, screen)
    scroll_back(tab)
    wait(4s)
    expect 0 < counts(tab)[2] < 12 and not sees_the_box(tab, screen)
    tab.click("Skip to the end")
    wait(250ms)
    expect counts(tab) == [12, 0, 0] and sees_the_box(tab, screen)
  }
}

test "on any screen that's too narrow, a repeat shows the box, which stays in view as the verdict grows" {
  set_time_limit(300s)
  (width, height) = each((390, 800), (320, 568), (667, 375), (820, 1100))
  screen = Screen { width, height }
  tab = open_page(screen: screen)
  run_whole_batch(tab)
  for expected in [[0, 12, 0], [12, 0, 0]] {
    scroll_back(tab)
    expect not sees_the_box(tab, screen)
    tab.click("Same dozen again")
    wait(250ms)
    expect counts(tab) == [0, 0, 12] and sees_the_box(tab, screen)
    wait(10s)
    expect counts(tab) == expected and sees_the_box(tab, screen)
    tab.click("Flip fence 2")
  }
}

test "on any screen that's too narrow, the instruction can be read however the belt is scrolled" {
  set_time_limit(120s)
  screen = Screen { width: each(320, 390, 667, 820), height: 1100 }
  tab = open_page(screen: screen)
  for _ in 0..3 {
    expect can_read_the_instruction(tab, screen)
    tab.scroll_by(css(".bench"), 300.0, 0.0)
    wait(250ms)
  }
}

test "a screen that fits the whole belt isn't scrolled, and has its instruction on the belt alone" {
  set_time_limit(120s)
  screen = Screen { width: each(900, 1100), height: 420 }
  tab = open_page(screen: screen)
  expect not tab.overflows_horizontally(css(".bench")) and not tab.is_visible(instruction)
  expect has_painted_words(tab)
  tab.focus("Run a batch of 12")
  before = tab.bounding_box(css(".belt"))
  for _ in 0..2 {
    tab.press("enter")
    wait(250ms)
    expect tab.bounding_box(css(".belt")) == before and not sees_the_box(tab, screen)
  }

  expect counts(tab) == [0, 12, 0]
  tab.press_in("Same dozen again", "enter")
  wait(250ms)
  expect counts(tab) == [0, 0, 12] and tab.bounding_box(css(".belt")) == before
}

// The hopper reaches from 0, 182 to 86, 266, unless the fences move it up or down the belt.
fn sees_the_hopper(tab: BrowserTab, screen: Screen) -> Bool {
  belt = tab.bounding_box(css(".belt"))
  unit = belt.width / 1280.0
  y = belt.y + 182.0 * unit
  is_in_view(tab, screen, BoundingBox { x: belt.x, y, width: 86.0 * unit, height: 84.0 * unit })
}

test "on a phone, a newcomer fills the box from the chart, and Next shows the hopper" {
  set_time_limit(120s)
  tab = open_page(screen: phone)
  toggle_chart(tab, 2)
  expect not is_in_view(tab, phone, tab.bounding_box("80° up"))
  tab.scroll_by(css(".chart .grid"), -2000.0, 0.0)
  wait(500ms)
  expect ["80° up", css("tbody th")].all(part => is_in_view(tab, phone, tab.bounding_box(part)))
  tab.tap("80° up")
  run_whole_batch(tab)
  expect counts(tab) == [12, 0, 0] and sees_the_box(tab, phone) and not sees_the_hopper(tab, phone)
  tab.click("Next: Drop")
  wait(250ms)
  expect sees_the_hopper(tab, phone) and rows(tab) == ["A 183", "B 177"]
}

test "on any screen that's too narrow, another chocolate brings back the hopper, and the same one doesn't" {
  set_time_limit(300s)
  (width, height) = each((320, 568), (667, 375), (820, 1100))
  screen = Screen { width, height }
  tab = open_page(screen: screen)
  tab.click("Flip fence 2")
  run_whole_batch(tab)
  tab.click("Next: Drop")
  wait(250ms)
  expect sees_the_hopper(tab, screen)
  run_whole_batch(tab)
  for (title, is_back) in [("Drop", false), ("Fish", true)] {
    choose(tab, title)
    wait(250ms)
    expect (tab.bounding_box(css(".belt")).x == tab.bounding_box(css(".bench")).x) == is_back
  }
}
