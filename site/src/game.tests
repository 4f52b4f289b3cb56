import test_tabs { css, open_tab, role, wait }
import ./playing { add_fence, counts, fences, open_game, run_whole_batch }

with test_tabs

test "a full box earns silver, par earns gold, and gold is never taken away" {
  set_time_limit(120s)
  tab = open_game()
  add_fence(tab, 1, 45)
  run_whole_batch(tab)
  expect tab.count(css(".medal")) == 0
  add_fence(tab, 3, -45)
  run_whole_batch(tab)
  expect tab.name_of(css(".medal")) == "Silver star"
  expect tab.has_text(css(".verdict"), "It can be done with 1 fence.")
  tab.click("Remove fence 1")
  run_whole_batch(tab)
  expect tab.name_of(css(".medal")) == "Gold star"
  expect tab.has_text(css(".verdict"), "No line could do it with fewer fences.")
  add_fence(tab, 1, 45)
  run_whole_batch(tab)
  expect tab.name_of(css(".medal")) == "Gold star"
  tab.click("Next: Drop")
  expect tab.texts(css(".order h2")) == ["Drop"] and tab.is_visible("Par: 2 fences")
}

test "a batch that's watched to its end earns a star too" {
  set_time_limit(120s)
  tab = open_game()
  add_fence(tab, 1, -20)
  tab.click("Run a batch of 12")
  wait(7s)
  expect tab.count(css(".medal")) == 0
  wait(3s)
  expect tab.count(css(".medal")) == 1
}

test "the chocolate, its fences and the stars outlast a reload" {
  tab = open_game()
  add_fence(tab, 1, -45)
  run_whole_batch(tab)
  playing.choose(tab, "Cat")
  add_fence(tab, 4, 70)
  tab.reload()
  expect tab.texts(css(".order h2")) == ["Cat"] and tab.value("Slant of fence 4") == "70"
  expect tab.is_visible(role(:img, "Gold star"))
}

test "if a saved fence is impossible, the game starts afresh" {
  tab = open_game()
  add_fence(tab, 1, 45)
  text = tab.stored(:local, storage_key) else panic("the fence should be saved")
  tab.store(:local, storage_key, text.replace("45", "0"))
  tab.reload()
  expect fences(tab) == ["45° down"] and tab.is_visible("Add fence 1")
}

test "the game can be played when nothing can be saved" {
  tab = open_game()
  tab.set_storage_full(true)
  add_fence(tab, 1, -45)
  run_whole_batch(tab)
  expect counts(tab) == [12, 0, 0] and tab.name_of(css(".medal")) == "Gold star"
}

test "another tab calls off a batch only by changing its fences" {
  set_time_limit(120s)
  (first, second) = (open_game(), open_tab("/"))
  second.set_frame_rate(4)
  playing.choose(second, "Fish")
  add_fence(first, 1, -45)
  first.click("Run a batch of 12")
  add_fence(second, 2, 30)
  expect first.is_visible("Skip to the end")
  playing.choose(second, "Cordial")
  second.click("Flip fence 1")
  expect fences(first) == ["45° down"] and not first.is_visible("Skip to the end")
  playing.choose(first, "Fish")
  expect fences(first) == ["30° down"]
}

test "a full box gives no star to a shape that another tab has just molded" {
  set_time_limit(120s)
  tab = open_game(title: "Your own")
  while not tab.is_disabled("Hint") {
    tab.click("Hint")
    tab.click("Do it")
  }

  tab.click("Run a batch of 12")
  text = tab.stored(:local, storage_key) else panic("the fences should be saved")
  tab.store(:local, storage_key, text.replace(`"across":8`, `"across":-8`), is_heard: false)
  tab.click("Skip to the end")
  tab.reload()
  expect tab.count(css(".medal")) == 0
  tab.click("Reshape it")
  expect tab.value("Balance across") == "-8"
}
