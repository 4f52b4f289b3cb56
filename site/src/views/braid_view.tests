import test_tabs { css, wait }
import ../helpers { add_fence, add_fences, choose, color, counts, open_bare_belt, set_mold }
import ../rules/samples { crowded_mold }

with test_tabs

const green = "#7fdcb4"
const bare = "#000000"

// From the wedge's balance point, its corners lie at 15.8, 144.5 and 241.7 degrees. So its base (A)
// catches 129 angles, its back (B) 97 and its slope (C) 134.
test "the thinnest rejected strand is named, and is the only red one" {
  tab = open_bare_belt("Wedge")
  add_fence(tab, 2, -45)
  expect tab.texts(css(".exception")) == [
    "The stubborn exception: 97 starting angles around −148° will settle on side B, and arrive 90° off.",
  ]

  // A leaves facing forward, B at -90 degrees and C at 144.
  expect color(tab, "#braid", 700.0, 152.0) == "#f5c451"
    and color(tab, "#braid", 700.0, 150.0) == green
  expect color(tab, "#braid", 700.0, 87.0) == "#ff5c7c"
  expect color(tab, "#braid", 700.0, 254.0) == "#b79cf5"

  // Each rope ends in a token, whose rim is green if it's packed.
  expect color(tab, "#braid", 1079.5, 150.0) == "#7fdcb4"
  expect color(tab, "#braid", 1079.5, 254.0) == "#ffa9b9"
}

test "strands merge fence by fence, until there's no exception" {
  tab = open_bare_belt("Wedge")
  expect tab.name_of(css("#braid")) == "The braid: 360 starting angles. 1 of 360 packed."
  add_fences(tab, [-20, -65, -40])
  expect tab.name_of(css("#braid"))
    == "The braid: 360 starting angles, then 3, then 2, then 1. 360 of 360 packed."
  expect tab.has_text(css(".exception"), "No exceptions.")
  expect color(tab, "#braid", 800.0, 254.0) == "#000000"
}

test "the trial piece follows the exception, unless it's given an angle of its own" {
  tab = open_bare_belt("Wedge")
  add_fence(tab, 1, -45)
  expect tab.is_visible("Trial piece at −148°")
  tab.type("Trial piece's angle", "50")
  expect tab.is_visible("Trial piece at 50°") and color(tab, "#braid", 84.0, 186.0) == "#ffffff"
  tab.click("Follow the exception")
  expect tab.value("Trial piece's angle") == "-148"
}

test "a batch rides on when the trial piece is turned, and another chocolate forgets that angle" {
  set_time_limit(120s)
  tab = open_bare_belt("Wedge")
  add_fence(tab, 1, -45)
  expect tab.is_visible("Trial piece at −148°")
  tab.click("Run a batch of 12")
  wait(1s)
  tab.type("Trial piece's angle", "50")
  expect tab.is_visible("Trial piece at 50°") and tab.is_enabled("Follow the exception")
  wait(4s)
  expect tab.is_visible("Skip to the end") and 0 < counts(tab)[2] < 12
  choose(tab, "Cordial")
  choose(tab, "Wedge")
  expect tab.is_visible("Trial piece at −148°") and tab.is_disabled("Follow the exception")
}

test "one rope that faces the wrong way isn't called an exception" {
  tab = open_bare_belt("Heart")
  add_fences(tab, [20, 45, 60])
  expect tab.texts(css(".exception"))
    == ["All alike, but not facing forward. Every piece arrives 136° off."]
}

test "a rope that misses the box's heading ends clear of the green, and one that's packed ends on it" {
  set_time_limit(120s)
  tab = open_bare_belt("Shell")
  add_fences(tab, [20, 75, 30, 25])
  expect tab.name_of(css("#braid")).ends_with("then 1. 0 of 360 packed.")
  expect color(tab, "#braid", 1000.0, 150.0) == green
  expect [147.0, 153.0].all(y => color(tab, "#braid", 1000.0, y) == bare)
  add_fence(tab, 5, -20)
  expect tab.name_of(css("#braid")).ends_with("then 1. 360 of 360 packed.")
  expect color(tab, "#braid", 1079.5, 150.0) == green
}

// The Cordial's one rope runs along the top, at 180 degrees off, and has the longest label of any.
test "only the box's own heading is marked, and nothing runs off the braid's right edge" {
  set_time_limit(120s)
  tab = open_bare_belt("Cordial")
  add_fence(tab, 1, 45)
  for degrees in -40..=40 {
    // A line as thin as can be seen still brushes the next degree or two.
    if 1 <= degrees.abs() <= 2 { continue }
    expect color(tab, "#braid", 700.0, plait.row(degrees))
      == if degrees == 0 { green } else { bare }
  }

  for y in 12..=28 { expect color(tab, "#braid", 1277.0, F64(y)) == bare }
}

test "the belt shows the trial piece at its angle, and holds it still for reduced motion" {
  set_time_limit(120s)
  tab = open_bare_belt("Wedge")
  tab.set_reduced_motion(true)
  tab.reload()
  tab.set_frame_rate(4)

  // The balance point waits at 119, 224, and the dark tip is 20 ahead of it and 7 to its right.
  for (degrees, x, y) in [("0", 139.0, 231.0), ("90", 112.0, 244.0)] {
    expect color(tab, ".belt", x, y) > "#70"
    tab.type("Trial piece's angle", degrees)
    wait(1s)
    expect color(tab, ".belt", 119.0, 224.0) == "#eebf5c" and color(tab, ".belt", x, y) < "#70"
  }
}

// After 20° down, B's knot is at 249, 73 and A's is only 3 below it.
test "all six letters of a crowded mold are painted after the first fence" {
  set_time_limit(120s)
  tab = open_bare_belt("Your own")
  add_fence(tab, 1, 20)
  tab.click("Reshape it")
  set_mold(tab, crowded_mold)
  tab.click("Done")
  for y in [28.0, 63.0, 81.0, 117.0, 162.0, 197.0] {
    across = List.filled_by(11, step => color(tab, "#braid", 265.0 + F64(step), y))
    expect across.any(it => it > "#c0") and across.any(it => it == "#2b1a15")
  }
}
