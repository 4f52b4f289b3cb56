import json
import test_tabs { BrowserTab, css, wait }
import ../helpers {
  add_fence, color, counts, fences, open_bare_belt, open_page, run_whole_batch, saves, set_mold,
  stars_shown, win_first_mold,
}
import ../rules/samples { crowded_mold, random_mold }

with test_tabs

const back = "Back to my starred shape"

fn open_kitchen() -> BrowserTab {
  tab = open_bare_belt("Your own")
  tab.click("Reshape it")
  tab
}

fn open_starred_kitchen() -> BrowserTab {
  tab = open_page()
  win_first_mold(tab)
  tab.click("Reshape it")
  tab
}

// The worktop is 220 of the shape's units wide.
fn on_screen(tab: BrowserTab, spot: Vector) -> Vector {
  (spot + at(110.0, 110.0)) * (tab.bounding_box(css("#worktop")).width / 220.0)
}

fn point(tab: BrowserTab, x: F64, y: F64) {
  spot = on_screen(tab, at(x, y))
  tab.point_at(css("#worktop"), spot.x, spot.y)
}

test "corners and the balance point can be dragged, but only so far" {
  set_time_limit(120s)
  tab = open_kitchen()
  point(tab, 50.0, 0.0)
  tab.pointer_down()
  point(tab, 70.0, 15.0)
  tab.pointer_up()
  point(tab, 8.0, 8.0)
  tab.pointer_down()
  point(tab, -100.0, 5.0)
  tab.pointer_up()
  tab.reload()
  tab.click("Reshape it")
  expect ["Corner 3", "Balance across", "Balance down"].map(name => tab.value(name))
    == ["70", "-24", "5"]
}

test "each slider shows its number, and follows a slide or a drag" {
  set_time_limit(120s)
  tab = open_kitchen()
  expect tab.texts(css(".reading")).join(" ") == "60 34 50 88 44 88 50 34 8 8"
  tab.type("Balance across", "-5")
  point(tab, 50.0, 0.0)
  tab.pointer_down()
  point(tab, 70.0, 0.0)
  expect tab.texts(css(".reading")).join(" ") == "60 34 70 88 44 88 50 34 -5 8"
}

test "a symmetrical chocolate can't be packed, and the page says so" {
  set_time_limit(120s)
  tab = open_kitchen()
  expect tab.has_text(css(".kitchen"), "It can be packed with 4 fences.")
  set_mold(tab, Mold { lengths: [40, 80, 40, 80, 40, 80, 40, 80], across: 0, down: 0 })
  expect tab.has_text(css(".kitchen"), "It has 4 ways to rest. Five fences can't pack it")
  tab.click("Done")
  expect tab.is_disabled("Hint") and tab.has_text(css(".order"), "Five fences can't pack it")
}

const fewer_sides = "Five fences can't pack it. Try a shape with fewer flat sides."
const move_balance = "Five fences can't pack it. Try moving the balance point."

// What the kitchen says, and then what the chocolate's card does.
fn advice(tab: BrowserTab) -> List<Text> {
  tab.texts(css(".kitchen footer p")) + tab.texts(css(".order p"))
}

test "a lopsided mold with six sides is told to lose some" {
  set_time_limit(120s)
  tab = open_kitchen()
  set_mold(tab, crowded_mold)
  expect advice(tab) == ["It has 6 ways to rest. {fewer_sides}", fewer_sides]
}

test "a symmetrical mold is told to move its balance point, which works" {
  set_time_limit(120s)
  tab = open_kitchen()
  set_mold(tab, Mold { lengths: [80, 40, 80, 40, 80, 40, 80, 40], across: 0, down: 0 })
  expect advice(tab) == ["It has 4 ways to rest. {move_balance}", move_balance]
  tab.type("Balance across", "8")
  tab.type("Balance down", "4")
  expect advice(tab)[0].ends_with("It can be packed with 4 fences.")
    and tab.is_visible("Par: 4 fences")
}

// The first mold with no par that has this many sides.
fn hopeless_mold(side_count: Int) -> Mold {
  for seed in 0..1000 {
    drawn = random_mold(u32(seed))
    piece = Piece(drawn.shape())
    if piece.sides().size == side_count and solver.par(piece) is none { return drawn }
  }

  panic("such a mold is common enough")
}

test "wherever a mold has no par, the advice goes by its number of sides" {
  set_time_limit(300s)
  tab = open_kitchen()
  for count in 3..=8 {
    saved = json.fill(`{"last_kind": "homemade", "own_mold": ?}`, hopeless_mold(count))
    tab.store(:local, "every-chocolate", saved)
    wanted = if count <= 4 { move_balance } else { fewer_sides }
    expect advice(tab) == ["It has {count} ways to rest. {wanted}", wanted]
  }
}

test "a star belongs to the shape that earned it" {
  set_time_limit(120s)
  tab = open_starred_kitchen()
  tab.type("Corner 1", "50")
  tab.click("Done")
  expect stars_shown(tab) == [] and counts(tab) == [0, 0, 12]
}

test "a star comes back with its shape, with no batch run" {
  set_time_limit(120s)
  tab = open_starred_kitchen()
  expect stars_shown(tab) == ["Your own gold"]
  tab.type("Corner 1", "61")
  expect stars_shown(tab) == []
  tab.type("Corner 1", "60")
  expect stars_shown(tab) == ["Your own gold"] and counts(tab) == [0, 0, 12]
  tab.type("Corner 4", "87")
  expect stars_shown(tab) == ["Your own gold"] and tab.is_disabled(back)
}

test "a newcomer has no starred shape to go back to" {
  tab = open_kitchen()
  expect tab.is_disabled(back)
  tab.type("Corner 1", "61")
  expect tab.is_disabled(back)
}

test "the starred shape is the last to fill the box, and going back to it leaves the fences" {
  set_time_limit(120s)
  tab = open_starred_kitchen()
  tab.type("Corner 1", "61")
  tab.click("Done")
  add_fence(tab, 5, -20)
  run_whole_batch(tab)
  expect stars_shown(tab) == ["Your own silver"]
  tab.click("Reshape it")
  tab.type("Corner 1", "60")
  expect stars_shown(tab) == ["Your own gold"]
  tab.reload()
  tab.click("Run a batch of 12")
  tab.click("Reshape it")
  expect tab.is_visible("Skip to the end")
  tab.click(back)
  expect tab.value("Corner 1") == "61"
    and stars_shown(tab) == ["Your own silver"]
    and tab.is_disabled(back)
  expect fences(tab) == ["20° down", "55° down", "45° down", "20° up", "20° up"]
  expect not tab.is_visible("Skip to the end")

  // The keyboard still works, though the button that had the focus is disabled.
  tab.press("escape")
  expect tab.count(css(".kitchen")) == 0
}

// This is what the page saved after gold on the first mold, before each shape had its own star.
const earlier_save = `{"last_kind":"homemade","lines":{"cordial":{"stations":[null,{"steer":"down","slant":45},null,null,null]},"homemade":{"stations":[{"steer":"down","slant":20},{"steer":"down","slant":55},{"steer":"down","slant":45},{"steer":"up","slant":20},null]}},"medals":{"homemade":"gold"},"own_mold":{"lengths":[60,34,50,88,44,88,50,34],"across":8,"down":8}}`

test "a star that an earlier page saved makes its mold the starred shape" {
  set_time_limit(120s)
  tab = open_bare_belt("Cordial")
  tab.store(:local, "every-chocolate", earlier_save)
  tab.reload()
  expect stars_shown(tab) == ["Your own gold"]
    and fences(tab) == ["20° down", "55° down", "45° down", "20° up"]
  tab.click("Reshape it")
  tab.type("Balance across", "-5")
  expect stars_shown(tab) == []
  tab.click(back)
  expect ["Balance across", "Balance down"].map(name => tab.value(name)) == ["8", "8"]
  expect stars_shown(tab) == ["Your own gold"]
}

test "two tabs show the same star, and either can go back to it" {
  set_time_limit(120s)
  tabs = [open_starred_kitchen(), open_page()]
  tabs[1].click("Reshape it")
  tabs[0].type("Corner 1", "61")
  expect tabs.all(tab => stars_shown(tab) == [])
  tabs[1].click(back)
  expect tabs.all(tab => stars_shown(tab) == ["Your own gold"] and tab.value("Corner 1") == "60")
}

// This kite's sides face 50, 122, 222 and 326 degrees, so the nearest to level is 32 degrees out.
// From its balance point the corners lie at 100.8, 185.2, 265.3 and 351.3 degrees.
test "a turned pocket turns the box, the green line and the figures with it" {
  set_time_limit(120s)
  tab = open_kitchen()
  set_mold(tab, Mold { lengths: [90, 30, 60, 30, 50, 30, 80, 30] })
  tab.click("Done")
  add_fence(tab, 1, -45)
  wait(1s)
  expect tab.name_of(css("#braid")) == "The braid: 360 starting angles, then 4. 85 of 360 packed."
  expect tab.texts(css(".exception")) == [
    "The stubborn exception: 80 starting angles around −180° will settle on side C, and arrive 100° off.",
  ]

  green = "#7fdcb4"
  expect color(tab, "#braid", 100.0, 127.0) == green and color(tab, "#braid", 100.0, 150.0) != green

  // The tip of the pocket at 1166, 114 leans to the left, and would otherwise point straight up.
  hollow = "#c49a4e"
  expect color(tab, ".belt", 1151.0, 94.0) == hollow and color(tab, ".belt", 1164.0, 89.0) != hollow
}

test "Escape takes back a drag, and the star is kept" {
  set_time_limit(120s)
  tab = open_starred_kitchen()
  point(tab, 50.0, 0.0)
  tab.pointer_down()
  point(tab, 80.0, 0.0)
  expect tab.value("Corner 3") == "80"
  tab.press("escape")
  tab.pointer_up()
  tab.reload()
  expect stars_shown(tab) == ["Your own gold"]
  tab.click("Reshape it")
  expect tab.value("Corner 3") == "50"
}

test "two fingers drag a corner each, and Escape takes back only the one that's still held" {
  set_time_limit(120s)
  tab = open_kitchen()
  corners = ["Corner 3", "Corner 7"]
  for (finger, home, away) in [(1, 50.0, 70.0), (2, -50.0, -75.0)] {
    (from, to) = (on_screen(tab, at(home, 0.0)), on_screen(tab, at(away, 0.0)))
    tab.finger_down(css("#worktop"), from.x, from.y, finger: finger)
    tab.finger_move(css("#worktop"), to.x, to.y, finger: finger)
  }

  expect corners.map(name => tab.value(name)) == ["70", "75"]
  tab.finger_up(finger: 1)
  tab.press("escape")
  tab.finger_up(finger: 2)
  expect tab.is_visible(css(".kitchen")) and corners.map(name => tab.value(name)) == ["70", "50"]
  tab.reload()
  tab.click("Reshape it")
  expect corners.map(name => tab.value(name)) == ["70", "50"]
}

type Ending = escape | interruption | home

test "a drag of any handle that's taken back, interrupted or brought home leaves all as it was" {
  set_time_limit(300s)
  tab = open_starred_kitchen()
  ending = each(Ending.escape, Ending.interruption, Ending.home)
  (saved, shown) = (saves(tab), tab.screen())
  for handle in List.filled_by(mold.spoke_count, spoke => Handle.corner(spoke)) + [Handle.balance] {
    home = handles.position(mold.Mold {}, handle)
    away = home + home / home.length() * (if home.length() > 70.0 { -15.0 } else { 15.0 })
    (from, to) = (on_screen(tab, home), on_screen(tab, away))
    tab.finger_down(css("#worktop"), from.x, from.y)
    tab.finger_move(css("#worktop"), to.x, to.y)
    expect tab.screen() != shown
    if ending == :escape { tab.press("escape") }
    if ending == :home { tab.finger_move(css("#worktop"), from.x, from.y) }
    if ending == :interruption { tab.cancel_touch() } else { tab.finger_up() }
    expect saves(tab) == saved and tab.screen() == shown
  }
}

test "the worktop follows a drag, and only Escape with nothing held closes the kitchen" {
  set_time_limit(120s)
  tab = open_kitchen()
  spot = on_screen(tab, at(70.0, 0.0)) + at(0.0, 6.0)
  doily = tab.color_at(css("#worktop"), spot.x, spot.y)
  point(tab, 50.0, 0.0)
  tab.pointer_down()
  point(tab, 85.0, 0.0)
  expect tab.color_at(css("#worktop"), spot.x, spot.y) != doily
  tab.press("escape")
  point(tab, 80.0, 0.0)
  tab.pointer_up()
  expect tab.color_at(css("#worktop"), spot.x, spot.y) == doily
  tab.press("escape")
  expect tab.count(css(".kitchen")) == 0
}

test "a piece that rests on a rounded corner has a way to rest, and isn't said to have a flat side" {
  set_time_limit(120s)
  tab = open_kitchen()
  set_mold(tab, Mold { lengths: [30; 8], across: 24, down: 24 })
  expect advice(tab)[0] == "It has 1 way to rest. It can be packed with 1 fence."
}
