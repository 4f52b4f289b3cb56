import random
import test_tabs { BrowserTab, css, wait }
import ../chart_helpers { cell_under, headings, is_open, marked, open_chart }
import ../helpers {
  add_fence, color, counts, fences, open_page, run_whole_batch, saves, stars_shown, toggle_chart,
}

with test_tabs

fn previews(tab: BrowserTab) -> List<Text> { tab.texts(css(".preview strong")) }

// The braid's words, and a sample of its pixels from among the ropes and their labels.
fn braid_of(tab: BrowserTab) -> List<Text> {
  pixels = List
    .filled_by(12, step => 20.0 + 24.0 * F64(step))
    .flat_map(y => { [700.0, 1064.0].map(x => color(tab, "#braid", x, y)) })

  [tab.name_of(css("#braid"))] + tab.texts(css(".exception")) + pixels
}

test "pointing at a column shows the braid that building it would, until the pointer leaves" {
  set_time_limit(120s)
  tab = open_chart("Drop", [20], 2)
  tab.type("Trial piece's angle", "50")
  before = braid_of(tab)
  tab.hover(cell_under(tab, "45° up", "tbody tr:first-child"))
  expect previews(tab) == ["Preview: 45° up at station 2"] and fences(tab) == ["20° down"]
  expect tab.name_of(css("#braid")).ends_with("then 2, then 2. 177 of 360 packed.")
  expect tab.has_text(css(".exception"), "183 starting angles around")
  expect tab.has_text(css(".exception"), "side A → B, and arrive 142° off.")
  foretold = braid_of(tab)
  tab.hover(css(".chart tbody tr:first-child th"))
  expect previews(tab) == [] and braid_of(tab) == before
  add_fence(tab, 2, -45)
  expect previews(tab) == [] and braid_of(tab) == foretold and foretold[2..] != before[2..]
}

test "a batch rides on through a preview, and goes by the fences that are built" {
  set_time_limit(120s)
  tab = open_chart("Drop", [20], 2)
  (saved, trial) = (saves(tab), tab.texts(css(".trial span")))
  tab.click("Hint")
  hint = tab.texts(css(".hint p"))
  tab.click("Run a batch of 12")
  tab.hover("70° up")
  expect tab.name_of(css("#braid")).ends_with(" 360 of 360 packed.")
  expect tab.has_text(css(".exception"), "No exceptions.")
  expect tab.name_of(css(".belt")) == "The belt, with 1 fence"
  expect tab.texts(css(".trial span")) == trial
  expect hint.size == 1 and tab.texts(css(".hint p")) == hint and tab.is_enabled("Hint")
  wait(12s)
  expect previews(tab) == ["Preview: 70° up at station 2"]
  expect counts(tab) == [0, 12, 0] and stars_shown(tab) == []
  expect not saved.is_empty() and saves(tab) == saved
  tab.reload()
  expect fences(tab) == ["20° down"] and not is_open(tab)
}

test "opening, previewing and closing save nothing, and leave a full box as it is" {
  set_time_limit(120s)
  tab = open_page()
  tab.click("Flip fence 2")
  run_whole_batch(tab)
  saved = saves(tab)
  for number in 1..=5 {
    toggle_chart(tab, number)
    tab.hover("80° down")
    tab.press("left")
  }

  tab.press("escape")
  expect counts(tab) == [12, 0, 0] and stars_shown(tab) == ["Cordial gold"]
  expect saves(tab) == saved
}

test "the keys preview until the focus leaves the columns, or the chart closes" {
  set_time_limit(120s)
  tab = open_page()
  tab.press_in("Chart for station 2", "enter")
  expect previews(tab) == []
  tab.press("home")
  tab.press("right")
  expect previews(tab) == ["Preview: 75° up at station 2"] and marked(tab) == ["45° down"]
  tab.press("shift+tab")
  expect previews(tab) == [] and tab.has_text(css(".exception"), "180° off")
  tab.press("tab")
  tab.press("home")
  expect tab.has_text(css(".exception"), "No exceptions.")
  tab.press("escape")
  expect tab.has_text(css(".exception"), "180° off")
  tab.press("enter")
  expect is_open(tab) and previews(tab) == []
}

test "an arrow key previews nothing while Ctrl is held" {
  set_time_limit(120s)
  tab = open_page()
  toggle_chart(tab, 2)
  tab.hover(css(".exception"))
  tab.press("ctrl+right")
  expect previews(tab) == []
  tab.press("right")
  expect previews(tab) == ["Preview: 50° down at station 2"]
}

test "the pointer and the keys take turns, and a click or a tap leaves no preview behind" {
  set_time_limit(120s)
  tab = open_page()
  toggle_chart(tab, 2)
  tab.click("30° up")
  tab.hover(css(".exception"))
  expect previews(tab) == [] and tab.is_focused("30° up")
  tab.hover("60° down")
  tab.press("right")
  expect previews(tab) == ["Preview: 25° up at station 2"]
  tab.hover("65° down")
  expect previews(tab) == ["Preview: 65° down at station 2"]
  tab.hover(css(".exception"))
  expect previews(tab) == []
  tab.tap("70° down")
  expect previews(tab) == [] and fences(tab) == ["70° down"]
}

test "closing the chart under the pointer ends the preview" {
  set_time_limit(120s)
  tab = open_page()
  toggle_chart(tab, 2)
  tab.hover("30° up")
  tab.press("escape")
  expect tab.has_text(css(".exception"), "180° off") and tab.count(css(".preview")) == 0
}

test "a preview keeps up with another tab, and a choice keeps that tab's fences" {
  set_time_limit(120s)
  (tab, other) = (open_chart("Drop", [20], 2), open_page())
  tab.hover("70° up")
  other.click("Flip fence 1")
  expect previews(tab) == ["Preview: 70° up at station 2"]
  expect tab.name_of(css("#braid")).ends_with("then 2. 183 of 360 packed.")
  expect fences(other) == ["20° up"]
  tab.click("70° up")
  expect fences(other) == ["20° up", "70° up"] and not is_open(other)
}

test "Enter or Space builds the column that's previewed, by the pointer or by the keys" {
  set_time_limit(120s)
  (key, is_pointer_last) = (each("enter", "space"), each(true, false))
  tab = open_page()
  toggle_chart(tab, 2)
  if not is_pointer_last { tab.hover("45° up") }
  tab.press("right")
  if is_pointer_last { tab.hover("45° up") }
  tab.press(key)
  (built, packed) = if is_pointer_last { ("45° up", 360) } else { ("50° down", 0) }
  expect fences(tab) == [built] and previews(tab) == ["Preview: {built} at station 2"]
  tab.press("escape")
  expect tab.name_of(css("#braid")).ends_with(" {packed} of 360 packed.")
}

test "in a chart that has just opened, Enter builds nothing until a column is pointed at" {
  set_time_limit(120s)
  tab = open_chart("Fish", [20, 70], 3)
  tab.hover(css(".exception"))
  tab.press("enter")
  expect fences(tab) == ["20° down", "70° down"]
  tab.hover("30° down")
  tab.press("enter")
  expect fences(tab) == ["20° down", "70° down", "30° down"] and tab.is_visible("Remove fence 3")
  tab.press("escape")
  expect tab.name_of(css("#braid")).ends_with(" 360 of 360 packed.")
}

test "however the pointer and the keys have taken turns, a key builds what's previewed" {
  set_time_limit(300s)
  tab = open_chart("Drop", [20, 20], 2)
  columns = headings(tab)
  var rng = random.new(each(1, 2))
  for _ in 0..25 {
    match rng.below(6) {
      0 | 1 => tab.hover(cell_under(tab, columns[rng.below(columns.size)], ".packed"))
      2 => tab.hover(css(".exception"))
      3 => tab.press(["left", "right", "home", "end"][rng.below(4)])
      4 => tab.click(columns[rng.below(columns.size)])
      else => tab.click(css("#chart-title"))
    }

    key = ["enter", "space", "shift+enter"][rng.below(3)]
    in_focus = tab.texts(css(".chart button:focus")).first()
    tried = tab.texts(css(".chart th.previewed")).first()
    chosen = if tried is none or (key == "space" and in_focus is none) { in_focus } else { tried }
    expected = chosen else fences(tab)[1]
    tab.press(key)
    expect fences(tab) == ["20° down", expected]
  }
}

test "with the focus elsewhere, or held down since the chart opened, a key builds no preview" {
  set_time_limit(120s)
  tab = open_page()
  tab.focus("Chart for station 3")
  tab.key_down("enter")
  tab.hover("30° up")
  tab.key_repeat("enter")
  tab.key_up("enter")
  tab.focus("Flip fence 2")
  tab.hover("35° up")
  for (key, flipped) in [("enter", "45° up"), ("space", "45° down")] {
    tab.press(key)
    expect fences(tab) == [flipped] and previews(tab) == ["Preview: 35° up at station 3"]
  }
}
