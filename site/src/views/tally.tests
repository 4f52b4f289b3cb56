import test_tabs { BrowserTab, css, wait }
import ../helpers {
  add_fence, add_fences, choose, color, counts, first_mold_slants, open_bare_belt, run_whole_batch,
  verdict,
}

with test_tabs

// A piece's balance point is gold, and lies in the middle of its pocket.
fn filled_pockets(tab: BrowserTab) -> Int {
  var filled = 0
  for y in [53.0, 114.0, 175.0, 236.0] {
    filled += [1105.0, 1166.0, 1227.0].count(x => color(tab, ".belt", x, y) == "#eebf5c")
  }

  filled
}

test "the counts add up all through a batch, and the box holds those that were packed" {
  set_time_limit(120s)
  tab = open_bare_belt("Cat")
  add_fence(tab, 1, 45)
  tab.click("Run a batch of 12")
  wait(1s)
  expect counts(tab) == [0, 0, 12] and filled_pockets(tab) == 0
  for _ in 0..20 {
    wait(500ms)
    expect counts(tab).sum() == 12
  }

  [packed, rejected, 0] = counts(tab) else panic("the batch should be over")
  expect packed > 0 and rejected > 0 and packed != rejected
  expect filled_pockets(tab) == packed
  expect verdict(tab).starts_with("{rejected} of 12 didn't fit.")
}

test "pieces that are all alike but upside down are rejected, and flipping the fence packs them" {
  tab = open_bare_belt("Cordial")
  add_fence(tab, 1, 45)
  run_whole_batch(tab)
  expect counts(tab) == [0, 12, 0] and not tab.is_visible("A perfect box!")
  tab.click("Flip fence 1")
  run_whole_batch(tab)
  run_whole_batch(tab)
  wait(1s)
  expect counts(tab) == [12, 0, 0] and tab.is_visible("A perfect box!")
  expect filled_pockets(tab) == 12

  // Turning to the trial piece clears the finished batch away.
  tab.type("Trial piece's angle", "10")
  wait(1s)
  expect filled_pockets(tab) == 0
}

test "changing a fence or the chocolate calls off a batch" {
  set_time_limit(120s)
  tab = open_bare_belt("Cordial")
  add_fence(tab, 1, -45)
  tab.click("Run a batch of 12")
  wait(5s)
  expect 0 < counts(tab)[0] < 12
  if each(true, false) { tab.click("Flip fence 1") } else { choose(tab, "Cat") }
  wait(1s)
  expect counts(tab) == [0, 0, 12] and filled_pockets(tab) == 0
}

test "with no fences, the braid says so, and the verdict asks for one" {
  set_time_limit(120s)
  tab = open_bare_belt("Cordial")
  expect tab.texts(css(".exception"))[0]
    .starts_with("With no fences, pieces arrive just as they fell.")
  tab.click("Run a batch of 12")
  expect verdict(tab) == "Changing a fence calls off the batch."
  wait(12s)
  expect verdict(tab).ends_with("Try adding a fence.")
}

test "the Shell's full box leads on to Your own, which is the last" {
  set_time_limit(120s)
  tab = open_bare_belt("Shell")
  add_fences(tab, [20, 75, 30, 25, -20])
  run_whole_batch(tab)
  next = css(".tally button", showing: "Next")
  expect tab.texts(next) == ["Next: Your own"]
  tab.click(next)
  add_fences(tab, first_mold_slants)
  run_whole_batch(tab)
  expect verdict(tab).starts_with("A perfect box!") and tab.count(next) == 0
}
