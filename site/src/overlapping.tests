// Two windows whose saves overlap.
//
// A browser tells a window of another's save a moment late. To choose that moment, each of these
// windows has a storage of its own, and the test carries the saves between them.
import test_tabs { BrowserTab, css, open_tab }
import ./playing { add_fence, choose, fences, saves }

with test_tabs

fn open_window(name: Str) -> BrowserTab {
  tab = open_tab("/", browser: name)
  tab.set_frame_rate(4)
  tab
}

// Each window acts before it hears of the other, and the later one's saves land last.
fn overlap(earlier: BrowserTab, later: BrowserTab, steps: fn()) {
  before = saves(earlier)
  steps()
  var landed = saves(earlier)
  for key, text in saves(later) {
    if before.get(key) != some(text) { landed[key] = text }
  }

  for tab in [earlier, later] {
    for key, text in landed {
      if tab.stored(:local, key) != text { tab.store(:local, key, text) }
    }
  }
}

// Each star in the row of chocolates, as in "Cordial gold".
fn stars(tab: BrowserTab) -> List<Text> {
  tab.texts(css("[role=tab]:has(.gold)")).map(title => "{title} gold")
    + tab.texts(css("[role=tab]:has(.medal:not(.gold))")).map(title => "{title} silver")
}

test "a star outlasts a slider's save that began before it and landed after" {
  set_time_limit(120s)
  (first, second) = (open_window("first"), open_window("second"))
  overlap(first, second, () => first.click("Flip fence 2"))
  overlap(first, second, () => {
    first.click("Run a batch of 12")
    choose(second, "Fish")
    add_fence(second, 1, 30)
  })

  overlap(first, second, () => {
    first.click("Skip to the end")
    second.type("Slant of fence 1", "75")
  })

  for tab in [first, second] {
    expect stars(tab) == ["Cordial gold"]
    tab.reload()
    expect stars(tab) == ["Cordial gold"] and fences(tab) == ["75° down"]
  }
}
