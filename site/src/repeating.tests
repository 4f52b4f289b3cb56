// Dropping the same dozen again.
import test_tabs { BrowserTab, css, wait }
import ./helpers {
  add_fence, add_fences, choose, counts, fences, open_bare_belt, open_page, repeat_whole_batch,
  run_whole_batch, stars_shown, toggle_chart, verdict,
}

with test_tabs

const again = "Same dozen again"

// What the verdict says after "Last time: ", if it says that.
fn last_time(tab: BrowserTab) -> Text? { Text(try verdict(tab).cut_text(" Last time: ").1) }

// Presses the button, watches the batch to its end, and says of each piece whether it was packed.
fn watch(tab: BrowserTab, button: Str) -> List<Bool> {
  tab.click(button)
  var arrivals = List<Bool>(), before = counts(tab)
  expect before == [0, 0, 12]
  while before[2] > 0 {
    expect tab.is_disabled(again) and last_time(tab) is none
    wait(250ms)
    now = counts(tab)
    if now[2] < before[2] { arrivals.push(now[0] > before[0]) }
    before = now
  }

  expect arrivals.size == 12
  arrivals
}

test "a newcomer repeats a rejected dozen past a flipped fence, and earns gold" {
  set_time_limit(120s)
  tab = open_page()
  expect tab.is_disabled(again)
  _ = watch(tab, "Run a batch of 12")
  expect counts(tab) == [0, 12, 0] and tab.is_enabled(again)
  expect verdict(tab) == "12 of 12 didn't fit. Follow the red strand to see why."
  tab.click("Flip fence 2")
  _ = watch(tab, again)
  expect counts(tab) == [12, 0, 0] and stars_shown(tab) == ["Cordial gold"]
  expect verdict(tab)
    == "A perfect box! No line could do it with fewer fences. Last time: 0 packed."
  repeat_whole_batch(tab)
  expect last_time(tab) == "12 packed."
  tab.click("Next: Drop")
  expect tab.is_disabled(again)
  choose(tab, "Cordial")
  expect tab.is_disabled(again)
}

test "a repeat packs the same pieces in the same order, until a new dozen is dropped" {
  set_time_limit(300s)
  tab = open_bare_belt("Drop")
  add_fences(tab, [20, -45])
  first = watch(tab, "Run a batch of 12")
  packed = counts(tab)[0]
  expect 0 < packed < 11
  for number in 1..=4 {
    if number == 2 { tab.type("Trial piece's angle", "10") }
    if number == 4 { tab.type("Slant of fence 2", "20") }
    expect watch(tab, again) == first and last_time(tab) == "{packed} packed."
  }

  second = watch(tab, "Run a batch of 12")
  expect second != first and last_time(tab) is none
  expect watch(tab, again) == second and last_time(tab) == "{counts(tab)[0]} packed."
}

// rules/batch.tests checks which side each of these pieces is on.
test "flipping the Heart's second fence packs the pieces that were packed, and more" {
  set_time_limit(120s)
  tab = open_bare_belt("Heart")
  add_fences(tab, [20, -40, 60, 80])
  first = watch(tab, "Run a batch of 12")
  packed = counts(tab)[0]
  tab.click("Flip fence 2")
  second = watch(tab, again)
  for number, was_packed in first { expect second[number] or not was_packed }
  expect 0 < packed < counts(tab)[0] and not second[11] and last_time(tab) == "{packed} packed."
}

test "a batch that's called off can be repeated, but is never last time" {
  set_time_limit(120s)
  riding_time = each(0s, 6s)
  tab = open_bare_belt("Drop")
  add_fence(tab, 1, 20)
  tab.click("Run a batch of 12")
  wait(riding_time)
  expect tab.is_disabled(again)
  add_fence(tab, 2, -70)
  expect tab.is_enabled(again)
  repeat_whole_batch(tab)
  expect counts(tab) == [12, 0, 0] and last_time(tab) is none
  tab.click("Remove fence 2")
  tab.click(again)
  wait(riding_time)
  expect tab.is_disabled(again)
  add_fence(tab, 2, -70)
  repeat_whole_batch(tab)
  expect counts(tab) == [12, 0, 0] and last_time(tab) == "12 packed."
}

test "a lucky dozen earns no star when it's repeated, and the verdict says why" {
  set_time_limit(300s)
  tab = open_bare_belt("Fish")
  add_fences(tab, [80, 65, -25])

  // With its second fence flipped, this line packs 311 angles, so about one dozen in five is lucky.
  var packed = 0
  loop {
    run_whole_batch(tab)
    packed = counts(tab)[0]
    tab.click("Flip fence 2")
    repeat_whole_batch(tab)
    expect counts(tab)[1] > 0 and stars_shown(tab) == []
    if verdict(tab).contains("luck") { break }
    tab.click("Flip fence 2")
  }

  expect counts(tab) == [11, 1, 0]
  expect verdict(tab)
    == "1 of 12 didn't fit. The stubborn exception took the last place, so that luck couldn't fill"
      + " the box. Last time: {packed} packed."
  tab.click("Flip fence 2")
  repeat_whole_batch(tab)
  expect counts(tab)[0] == packed and last_time(tab) == "11 packed."
  expect not verdict(tab).contains("luck")
}

test "a new dozen that's called off doesn't inherit the old one's count" {
  tab = open_page()
  run_whole_batch(tab)
  repeat_whole_batch(tab)
  expect last_time(tab) == "0 packed."
  tab.click("Run a batch of 12")
  tab.click("Flip fence 2")
  repeat_whole_batch(tab)
  expect counts(tab) == [12, 0, 0] and last_time(tab) is none
}

test "a dozen outlasts a chart, a Clear, its Undo and choosing the same chocolate" {
  set_time_limit(120s)
  tab = open_page()
  run_whole_batch(tab)
  toggle_chart(tab, 2)
  tab.click("80° up")
  tab.press("escape")
  tab.click("Clear")
  tab.click("Undo")
  choose(tab, "Cordial")
  repeat_whole_batch(tab)
  expect counts(tab) == [12, 0, 0] and last_time(tab) == "0 packed."
}

test "a dozen belongs to one tab, and outlasts another's fences, but not a new shape or a reload" {
  set_time_limit(120s)
  here = open_bare_belt("Your own")
  add_fence(here, 1, 20)
  run_whole_batch(here)
  here.click("Reshape it")
  here.click("Done")
  expect here.is_enabled(again)
  there = open_page()
  expect there.is_disabled(again)
  add_fence(there, 2, 45)
  expect fences(here) == ["20° down", "45° down"]
  expect here.is_enabled(again) and there.is_disabled(again)
  there.click("Reshape it")
  there.type("Balance across", "-8")
  expect here.is_disabled(again)
  run_whole_batch(here)
  expect here.is_enabled(again)
  here.reload()
  expect here.is_disabled(again)
}

test "going back to a shape doesn't bring back its dozen, even one that was riding" {
  set_time_limit(120s)
  tab = open_bare_belt("Your own")
  tab.click("Run a batch of 12")
  if each(true, false) { tab.click("Skip to the end") }
  tab.click("Reshape it")
  for across in ["-8", "8"] { tab.type("Balance across", across) }
  tab.click("Done")
  expect tab.is_disabled(again)
}

test "the keyboard keeps its place when a repeat disables the button" {
  tab = open_page()
  run_whole_batch(tab)
  tab.press_in(again, "enter")
  wait(500ms)
  expect tab.is_disabled(again) and tab.is_focused(css(".tally"))
  tab.press("tab")
  expect tab.is_focused("Skip to the end")
}
