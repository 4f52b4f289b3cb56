// Steps that the page's tests share.
import test_tabs { BrowserTab, css, open_blank_tab, wait }
import ./rules/fence { Fence }
import ./rules/line { Line }
import ./rules/mold { Mold }
import ./scene/floor
import ./scene/vector { Vector }

pub data Screen { width: Int, height: Int, has_touch: Bool = false }

pub fn touch_screen(width: Int, height: Int) -> Screen { Screen { width, height, has_touch: true } }

// Every test opens the page by this. Tabs of one browser share what's saved, so its first tab is a
// newcomer's.
pub fn open_page(screen: Screen? = none, browser: Str = "tab") -> BrowserTab {
  tab = open_blank_tab(browser: browser)
  if screen is some(wanted) {
    if wanted.has_touch { tab.add_touch_screen() }
    tab.resize(wanted.width, wanted.height)
  }

  tab.visit("/")
  tab.set_frame_rate(4)
  tab
}

// A newcomer takes away the one fence that they're given, and chooses this chocolate.
pub fn open_bare_belt(title: Str) -> BrowserTab {
  tab = open_page()
  tab.click("Remove fence 2")
  choose(tab, title)
  tab
}

pub fn choose(tab: BrowserTab, title: Str) { tab.click(css("[role=tab]", showing: title)) }

// Adds a fence by its controls. A negative slant steers up.
pub fn add_fence(tab: BrowserTab, number: Int, slant: Int) {
  tab.click("Add fence {number}")
  tab.type("Slant of fence {number}", "{slant.abs()}")
  if slant < 0 { tab.click("Flip fence {number}") }
}

pub fn fences(tab: BrowserTab) -> List<Text> { tab.texts(css(".flip")) }

// The belt and the braid are both 1280 units wide, whatever their size on the screen.
pub fn scale(tab: BrowserTab, canvas: Str) -> F64 { tab.bounding_box(css(canvas)).width / 1280.0 }

pub fn color(tab: BrowserTab, canvas: Str, x: F64, y: F64) -> Text {
  found = tab.color_at(css(canvas), x * scale(tab, canvas), y * scale(tab, canvas))
  "#{found.r.hex(2)}{found.g.hex(2)}{found.b.hex(2)}"
}

pub fn point(tab: BrowserTab, canvas: Str, x: F64, y: F64) {
  tab.point_at(css(canvas), x * scale(tab, canvas), y * scale(tab, canvas))
}

pub fn run_whole_batch(tab: BrowserTab) {
  tab.click("Run a batch of 12")
  tab.click("Skip to the end")
}

pub fn repeat_whole_batch(tab: BrowserTab) {
  tab.click("Same dozen again")
  tab.click("Skip to the end")
}

// Packed, rejected and to come.
pub fn counts(tab: BrowserTab) -> List<Int> {
  tab.texts(css(".tally dd")).map(text => text.to_int() else panic("a count is a number"))
}

pub fn verdict(tab: BrowserTab) -> Text { tab.texts(css(".verdict"))[0] }

// Builds a line from station 1 on, with a gap for each none.
pub fn add_fences(tab: BrowserTab, slants: [Int?]) {
  for station, wanted in slants {
    if wanted is some(slant) { add_fence(tab, station + 1, slant) }
  }
}

pub fn toggle_chart(tab: BrowserTab, number: Int) { tab.click("Chart for station {number}") }

// The kitchen has to be open.
pub fn set_mold(tab: BrowserTab, wanted: Mold) {
  for spoke, length in wanted.lengths { tab.type("Corner {spoke + 1}", "{length}") }
  tab.type("Balance across", "{wanted.across}")
  tab.type("Balance down", "{wanted.down}")
}

// Puts a finger on a point of the target, moves it this far, and lifts it.
pub fn swipe(tab: BrowserTab, target: Str, from: Vector, by: Vector) {
  tab.finger_down(target, from.x, from.y)
  tab.finger_move(target, from.x + by.x, from.y + by.y)
  tab.finger_up()
  wait(250ms)
}

// All that the page has saved.
pub fn saves(tab: BrowserTab) -> Map<Text, Text?> {
  Map.of(tab.stored_keys(:local), key => (key, tab.stored(:local, key)))
}

// Where a station's + is on the belt, in pixels, when the Cordial has one fence at station 2.
pub fn plus(tab: BrowserTab, number: Int, second: Fence) -> Vector {
  floor.pivot(Line {}.with_fence(1, second), number - 1) * scale(tab, ".belt")
}

// Each star in the row of chocolates, as in "Cordial gold". The gold ones come first. A star has to
// look as a screen reader names it.
pub fn stars_shown(tab: BrowserTab) -> List<Text> {
  gold = tab.texts(css("[role=tab]:has(.medal.gold[role=img][aria-label='Gold star'])"))
  silver = tab.texts(css("[role=tab]:has(.medal:not(.gold)[role=img][aria-label='Silver star'])"))
  expect gold.size + silver.size == tab.count(css(".medal"))
  gold.map(title => "{title} gold") + silver.map(title => "{title} silver")
}

// This line makes par for the first mold, and also packs it with Corner 1 at 61.
pub const first_mold_slants: List<Int?> = [20, 55, 45, -20]

pub fn win_first_mold(tab: BrowserTab) {
  choose(tab, "Your own")
  add_fences(tab, first_mold_slants)
  run_whole_batch(tab)
  expect stars_shown(tab).has("Your own gold")
}
