import random
import test_tabs { BrowserTab, css }
import ../helpers {
  add_fence, add_fences, choose, counts, fences, open_bare_belt, open_page, run_whole_batch,
  stars_shown,
}

with test_tabs

test "hints lead all the way to a full box, and a gold star" {
  set_time_limit(120s)
  (title, par) = each(("Shell", 5), ("Your own", 4))
  tab = open_bare_belt(title)
  for _ in 0..par {
    tab.click("Hint")
    tab.click("Do it")
  }

  expect tab.is_disabled("Hint")
  run_whole_batch(tab)
  expect counts(tab) == [12, 0, 0] and stars_shown(tab) == ["{title} gold"]
}

test "a hint goes away when the fences change" {
  tab = open_bare_belt("Drop")
  add_fence(tab, 1, 45)
  tab.click("Hint")
  expect tab.texts(css(".hint p")) == ["Try 70° up at the second station."]
  tab.click("Flip fence 1")
  expect tab.texts(css(".hint p")) == []
}

test "a hint takes away a fence that spoils a good line" {
  tab = open_bare_belt("Drop")
  add_fences(tab, [45, -70, none, none, 45])
  tab.click("Hint")
  expect tab.texts(css(".hint p")) == ["Remove the fence at the fifth station."]
  tab.click("Do it")
  expect fences(tab) == ["45° down", "70° up"] and tab.is_disabled("Hint")
}

test "clearing can be undone, even after choosing another chocolate" {
  tab = open_bare_belt("Cordial")
  expect tab.is_disabled("Clear")
  add_fence(tab, 3, -35)
  tab.click("Clear")
  expect fences(tab) == []
  choose(tab, "Duck")
  tab.click("Undo")
  expect fences(tab) == []
  choose(tab, "Cordial")
  expect fences(tab) == ["35° up"]
}

test "fences that were built since a Clear aren't lost to its Undo" {
  tab = open_bare_belt("Cordial")
  add_fence(tab, 3, -35)
  tab.click("Clear")
  add_fence(tab, 1, 25)
  add_fence(tab, 2, 60)
  tab.click("Undo")
  expect fences(tab) == ["35° up"] and tab.is_visible("Undo")
  tab.click("Undo")
  expect fences(tab) == ["25° down", "60° down"]
}

// What's at each station, with the empty ones too.
fn stations(tab: BrowserTab) -> List<Text> { tab.texts(css(".station:not(.trial)")) }

fn press_newest_undo(tab: BrowserTab) {
  tab.press("f8")
  expect tab.texts(css(":focus")) == ["Undo"]
  tab.press("enter")
}

test "whatever a Clear or an Undo takes off the belt can be put back, whichever tab built it" {
  set_time_limit(300s)
  tabs = [open_bare_belt("Cordial"), open_page()]
  var rng = random.new(each(1, 2, 3))
  for _ in 0..20 {
    tab = tabs[rng.below(2)]
    (before, was_bare) = (stations(tab), fences(tab).is_empty())
    match rng.below(4) {
      0 if not was_bare => tab.click("Clear")
      1 | 2 if tab.count("Undo") > 0 => press_newest_undo(tab)
      else => {
        number = 1 + rng.below(5)
        tab.click(
          if before[number - 1] == "Add fence Chart" {
            "Add fence {number}"
          } else {
            "Flip fence {number}"
          }
        )
        continue
      }
    }

    (after, is_bare) = (stations(tab), fences(tab).is_empty())
    if was_bare or after == before { continue }
    press_newest_undo(tab)
    expect tabs.all(it => stations(it) == before)

    // Taking the step again leaves an Undo waiting for the steps that follow.
    if is_bare { tab.click("Clear") } else { press_newest_undo(tab) }
    expect tabs.all(it => stations(it) == after)
  }
}
