import test_tabs { BrowserTab, css, role, wait }
import ../chart_helpers { cell_under, headings, is_open, marked, open_chart, rows }
import ../helpers {
  Screen, add_fences, choose, fences, open_bare_belt, open_page, point, run_whole_batch, set_mold,
  stars_shown, toggle_chart,
}
import ../rules/mold { Mold }
import ../rules/samples { crowded_mold }

with test_tabs

fn cells(tab: BrowserTab, row: Int) -> List<Text> {
  tab.texts(css(".chart tbody tr:nth-child({row}) td"))
}

// A column's cells, and then its two totals.
fn under(tab: BrowserTab, heading: Str) -> Text {
  place = headings(tab).find(heading) else panic("it has a column")
  tab.texts(css(".chart td:nth-child({place + 2})")).join(", ")
}

fn times(count: Size, text: Str) -> List<Text> { List.filled_by(count, _ => "{text}") }

test "a newcomer's chart marks the fence that's there, and ticks the settings that steer up" {
  set_time_limit(120s)
  tab = open_page()
  toggle_chart(tab, 2)
  expect tab.name_of(role(:table)) == "What each slant would do at station 2"
  expect headings(tab)
    == List.filled_by(13, step => "{80 - 5 * step}° up")
      + List.filled_by(13, step => "{20 + 5 * step}° down")
  expect rows(tab) == ["A 360"] and marked(tab) == ["45° down"]
  expect cells(tab, 1) == times(13, "A packed") + times(13, "A")
  expect tab.count(css(".chart td svg")) == 13
  expect tab.texts(css(".chart .packed td")) == times(13, "360") + times(13, "0")
  expect tab.texts(css(".chart td strong")) == times(13, "360")
  toggle_chart(tab, 1)
  expect is_open(tab) and tab.name_of(role(:table)) == "What each slant would do at station 1"
  expect marked(tab) == [] and cells(tab, 1) == times(26, "A")
}

test "a band ends where the Drop tips, and the chart follows a flip of the earlier fence" {
  set_time_limit(120s)
  tab = open_chart("Drop", [20], 4)
  expect tab.has_text(css(".chart header"), "the side leaving fence 1.")
  expect rows(tab) == ["A 183", "B 177"]
  expect cells(tab, 1) == times(3, "A packed") + times(10, "B") + times(13, "A")
  expect cells(tab, 2) == times(13, "A packed") + times(11, "B") + times(2, "A")
  expect tab.texts(css(".band-start")) == ["A packed", "B", "A", "A packed", "B", "A"]
  expect under(tab, "70° up") == "A packed, A packed, 1, 360"
  expect under(tab, "65° up") == "B, A packed, 2, 177" and under(tab, "75° down") == "A, A, 1, 0"
  tab.click("Flip fence 1")
  expect under(tab, "70° up").ends_with(", 2, 183")
}

test "rows that no piece leaves on are dimmed, and still filled in" {
  set_time_limit(120s)
  tab = open_chart("Shell", [20, 75, 30, 25], 5)
  expect rows(tab) == ["A 0", "B 0", "C 0", "D 0", "E 360"]
  expect tab.texts(css(".dimmed th")) == ["A", "B", "C", "D"].map(side => "{side} 0 angles")
  expect tab.texts(css(".chart .ropes td")) == times(26, "1")
  expect under(tab, "45° up") == "D, D, E, A, A, 1, 0"
  expect under(tab, "40° up") == "D, D, E, A, B packed, 1, 360"
}

test "its button, Escape or a reload closes the chart, and the focus goes back to the button" {
  set_time_limit(120s)
  tab = open_page()
  toggle_chart(tab, 3)
  expect is_open(tab) and tab.attribute("Chart for station 3", "aria-expanded") == "true"
  toggle_chart(tab, 3)
  expect not is_open(tab) and tab.attribute("Chart for station 3", "aria-expanded") == "false"
  tab.press_in("Chart for station 2", "enter")
  expect is_open(tab) and tab.is_focused(css(".chart"))
  tab.press("escape")
  expect not is_open(tab) and tab.is_focused("Chart for station 2")
  toggle_chart(tab, 2)
  tab.press_in("Slant of fence 2", "escape")
  expect not is_open(tab) and tab.is_focused("Slant of fence 2")
  toggle_chart(tab, 2)
  tab.reload()
  expect not is_open(tab)
}

test "the chart follows a drag, and Escape takes back the drag before it closes the chart" {
  set_time_limit(120s)
  tab = open_chart("Cordial", [45], 1)
  point(tab, ".belt", 215.0, 224.0)
  tab.pointer_down()
  point(tab, ".belt", 155.0, 284.0)
  expect marked(tab) == ["45° up"]
  tab.key_down("escape")
  tab.key_repeat("escape")
  tab.key_up("escape")
  tab.pointer_up()
  expect fences(tab) == ["45° down"] and marked(tab) == ["45° down"]
  tab.press("escape")
  expect not is_open(tab)
}

test "an Escape that closes a dialog leaves the chart open" {
  set_time_limit(120s)
  tab = open_chart("Your own", [], 1)
  for opener in ["How it works", "Reshape it"] {
    tab.click(opener)
    tab.press("escape")
    expect tab.count(role(:dialog)) == 0 and is_open(tab)
  }
}

test "the chart stays on its station through a hint, Clear, Undo and another chocolate" {
  set_time_limit(120s)
  tab = open_chart("Drop", [45], 2)
  tab.click("Hint")
  tab.click("Do it")
  expect marked(tab) == ["70° up"] and under(tab, "70° up") == "A packed, A packed, 1, 360"
  tab.click("Clear")
  expect marked(tab) == [] and under(tab, "70° up") == "A packed, B, 2, 183"
  expect tab.has_text(css(".chart header"), "No fence comes earlier")
  tab.click("Undo")
  expect marked(tab) == ["70° up"] and under(tab, "70° up") == "A packed, A packed, 1, 360"
  choose(tab, "Wedge")
  expect rows(tab) == ["A 129", "B 97", "C 134"] and marked(tab) == []
  expect tab.name_of(role(:table)) == "What each slant would do at station 2"
}

test "the chart follows a reshaping, in another tab or this one, and needs no par" {
  set_time_limit(120s)
  tab = open_chart("Your own", [20, 55, 45, -20], 2)
  expect rows(tab) == ["A 97", "B 121", "C 142"]
  other = open_page()
  expect not is_open(other)
  other.click("Reshape it")
  other.type("Balance across", "-8")
  expect rows(tab) == ["A 98", "B 141", "C 121"] and under(tab, "60° down").ends_with(", 262")
  tab.click("Reshape it")
  set_mold(tab, crowded_mold)
  tab.click("Done")
  expect tab.has_text(css(".order"), "Five fences can't pack it.")
  expect rows(tab) == ["A 41", "B 29", "C 80", "D 106", "E 57", "F 47"]
  expect under(tab, "75° up").ends_with(", 4, 117")
}

test "the keyboard fills the gap in the Heart's line, and a batch then earns gold" {
  set_time_limit(120s)
  tab = open_bare_belt("Heart")
  add_fences(tab, [20, none, 60, 80])
  tab.press_in("Chart for station 2", "enter")
  expect rows(tab) == ["A 132", "B 123", "C 105"]
  expect under(tab, "40° down") == "A packed, B packed, C, 3, 255"
  expect under(tab, "45° down") == "A packed, B packed, A packed, 2, 360"
  tab.press("tab")
  tab.press("left")
  expect tab.is_focused("80° up")
  tab.press("end")
  for _ in 0..7 { tab.press("left") }
  expect tab.is_focused("45° down") and marked(tab) == [] and fences(tab).size == 3
  tab.press("enter")
  expect fences(tab) == ["20° down", "45° down", "60° down", "80° down"]
  expect marked(tab) == ["45° down"] and tab.is_focused("45° down")
  run_whole_batch(tab)
  expect stars_shown(tab) == ["Heart gold"] and is_open(tab)
}

test "the arrow keys start from the present setting, and Tab stops at just one column" {
  set_time_limit(120s)
  tab = open_page()
  toggle_chart(tab, 2)
  tab.press("right")
  expect tab.is_focused("50° down")
  expect tab.texts(css(".chart [tabindex='0']")) == ["50° down"]
  tab.press("shift+tab")
  tab.press("tab")
  expect tab.is_focused("45° down")
}

test "pressing any part of a column builds that fence, which calls off a batch and is saved" {
  set_time_limit(120s)
  tab = open_chart("Drop", [20], 3)
  tab.click("Run a batch of 12")
  tab.click("70° up")
  expect fences(tab) == ["20° down", "70° up"] and tab.is_visible("Remove fence 3")
  expect tab.is_visible("Run a batch of 12")
  for (heading, row) in [("25° up", "tbody tr:last-child"), ("80° down", ".packed")] {
    tab.click(cell_under(tab, heading, row))
    expect fences(tab) == ["20° down", heading] and marked(tab) == [heading]
  }

  tab.click(css(".chart tbody tr:first-child th"))
  tab.reload()
  expect fences(tab) == ["20° down", "80° down"]
}

test "choosing the present setting changes nothing, so a batch rides on" {
  set_time_limit(120s)
  tab = open_page()
  toggle_chart(tab, 2)
  tab.click("Run a batch of 12")
  tab.click("45° down")
  expect tab.is_visible("Skip to the end") and tab.stored_keys(:local) == []
}

fn is_in_window(tab: BrowserTab, selector: Str, width: F64, height: F64) -> Bool {
  tab.bounding_boxes(css(selector)).all(box => {
    box.x > -1.0
      and box.x + box.width < width + 1.0
      and box.y > -1.0
      and box.y + box.height < height + 1.0
  })
}

fn sees_chart_and_braid(tab: BrowserTab) -> Bool {
  is_in_window(tab, ".chart table, .preview, .exception, #braid, .order canvas", 1280.0, 800.0)
}

test "at 1280 by 800 the chart, the braid and the card's letters are in view, with any rows" {
  set_time_limit(120s)
  tab = open_chart("Your own", [20], 2)
  expect sees_chart_and_braid(tab)
  tab.click("Reshape it")
  set_mold(tab, Mold { lengths: [87, 85, 86, 84, 87, 81, 80, 84], across: 3, down: 0 })
  tab.click("Done")
  expect rows(tab).size == 8 and sees_chart_and_braid(tab)
  tab.reload()
  toggle_chart(tab, 5)
  expect sees_chart_and_braid(tab)
}

test "a preview's longer sentence doesn't move the chart under the pointer" {
  set_time_limit(300s)
  tab = open_bare_belt("Shell")
  tab.resize(each(320, 390, 930), 800)
  add_fences(tab, [20, 75, 30, 25, -20])
  toggle_chart(tab, 2)
  before = tab.bounding_box(css(".chart"))
  expect tab.has_text(css(".exception"), "No exceptions.")
  tab.press("home")
  expect tab.has_text(css(".exception"), "The stubborn exception")
  expect tab.bounding_box(css(".chart")) == before
}

test "on a phone the chart scrolls by itself, and neither its letters nor the focus are lost" {
  set_time_limit(120s)
  tab = open_page(screen: Screen { width: 390, height: 800 })
  toggle_chart(tab, 2)
  expect is_in_window(tab, ".chart, .stub, .present", 390.0, 800.0)
  expect not tab.overflows_horizontally(css("html"))
  for key in ["end", "home"] + times(12, "right") + times(10, "left") {
    tab.press(key)
    stub = tab.bounding_box(css("tbody .stub"))
    expect tab.bounding_box(css(":focus")).x > stub.x + stub.width - 1.0
    expect is_in_window(tab, ".stub, :focus", 390.0, 800.0)
  }
}

// The button is at the foot of the screen, which is where the chart then scrolls to.
test "a double click on a chart's button builds nothing" {
  set_time_limit(120s)
  tab = open_page(screen: Screen { width: 1280, height: 560 })
  tab.double_click("Chart for station 3")
  wait(1s)
  expect fences(tab) == ["45° down"]
}
