// Two windows whose saves overlap.
//
// A browser tells a window of another's save a moment late. To choose that moment, each of these
// windows has a storage of its own, and the test carries the saves between them.
import test_tabs { BrowserTab }
import ./helpers {
  add_fence, add_fences, choose, fences, first_mold_slants, open_page, run_whole_batch, saves,
  stars_shown,
}

with test_tabs

// Each window acts before it hears of the other, and the later one's saves land last.
fn overlap(earlier: BrowserTab, later: BrowserTab, steps: fn()) {
  before = saves(earlier)
  steps()
  var landed = saves(earlier)
  for key, text in saves(later) {
    if before.get(key) != some(text) { landed[key] = text }
  }

  for tab in [earlier, later] {
    for key, text in landed {
      if tab.stored(:local, key) != text { tab.store(:local, key, text) }
    }
  }
}

test "a star outlasts a slider's save that began before it and landed after" {
  set_time_limit(120s)
  (first, second) = (open_page(browser: "first"), open_page(browser: "second"))
  overlap(first, second, () => first.click("Flip fence 2"))
  overlap(first, second, () => {
    first.click("Run a batch of 12")
    choose(second, "Fish")
    add_fence(second, 1, 30)
  })

  overlap(first, second, () => {
    first.click("Skip to the end")
    second.type("Slant of fence 1", "75")
  })

  for tab in [first, second] {
    expect stars_shown(tab) == ["Cordial gold"]
    tab.reload()
    expect stars_shown(tab) == ["Cordial gold"] and fences(tab) == ["75° down"]
  }
}

type Deed = turn_a_fence | choose_another | clear | reshape | win_another | win_silver

test "whatever another window saves as a star is earned, and in either order, both are kept" {
  set_time_limit(600s)
  title = each("Drop", "Your own")
  slants: List<Int?> = if title == "Drop" { [20, -70] } else { first_mold_slants }
  deed = Deed.all[each(0..Deed.all.size)]
  (winner, other) = (open_page(browser: "winner"), open_page(browser: "other"))
  overlap(winner, other, () => {
    choose(winner, title)
    add_fences(winner, slants)
    winner.click("Run a batch of 12")
  })

  (earlier, later) = if each(true, false) { (winner, other) } else { (other, winner) }
  overlap(earlier, later, () => {
    winner.click("Skip to the end")
    match deed {
      :turn_a_fence => other.type("Slant of fence 2", "70")
      :choose_another => choose(other, "Cat")
      :clear => other.click("Clear")
      :reshape => {
        choose(other, "Your own")
        other.click("Reshape it")
        other.type("Corner 1", "70")
      }
      :win_another => {
        other.click("Flip fence 2")
        run_whole_batch(other)
      }
      :win_silver => {
        choose(other, title)
        add_fence(other, 5, -20)
        run_whole_batch(other)
        expect stars_shown(other) == ["{title} silver"]
      }
    }
  })

  if deed == :reshape {
    expect other.value("Corner 1") == "70"
    overlap(winner, other, () => {
      if title == "Your own" { other.click("Back to my starred shape") }
    })
  }

  var expected: List<Text> = ["{title} gold"]
  if deed == :win_another { expected.insert(0, "Cordial gold") }
  expect stars_shown(winner) == expected and stars_shown(other) == expected
  other.reload()
  expect stars_shown(other) == expected
  if deed == :turn_a_fence {
    choose(other, "Cordial")
    expect fences(other) == ["70° down"]
  }
}
