// Earning stars, and what the page saves.
import test_tabs { css, role, wait }
import ./helpers {
  add_fence, add_fences, choose, counts, fences, first_mold_slants, open_bare_belt, open_page,
  run_whole_batch, saves, stars_shown,
}

with test_tabs

const storage_key = "every-chocolate"

test "a full box earns silver, par earns gold, and gold is never taken away" {
  set_time_limit(120s)
  tab = open_bare_belt("Cordial")
  add_fence(tab, 1, 45)
  run_whole_batch(tab)
  expect stars_shown(tab) == []
  add_fence(tab, 3, -45)
  run_whole_batch(tab)
  expect stars_shown(tab) == ["Cordial silver"]
  expect tab.has_text(css(".verdict"), "It can be done with 1 fence.")
  tab.click("Remove fence 1")
  run_whole_batch(tab)
  expect stars_shown(tab) == ["Cordial gold"]
  expect tab.has_text(css(".verdict"), "No line could do it with fewer fences.")
  add_fence(tab, 1, 45)
  run_whole_batch(tab)
  expect stars_shown(tab) == ["Cordial gold"]
  tab.click("Next: Drop")
  expect tab.texts(css(".order h2")) == ["Drop"] and tab.is_visible("Par: 2 fences")
}

test "a batch that's watched to its end earns a star too" {
  set_time_limit(120s)
  tab = open_bare_belt("Cordial")
  add_fence(tab, 1, -20)
  tab.click("Run a batch of 12")
  wait(7s)
  expect stars_shown(tab) == []
  wait(3s)
  expect stars_shown(tab) == ["Cordial gold"]
}

test "the chocolate, its fences and the stars outlast a reload" {
  tab = open_bare_belt("Cordial")
  add_fence(tab, 1, -45)
  run_whole_batch(tab)
  choose(tab, "Cat")
  add_fence(tab, 4, 70)
  tab.reload()
  expect tab.texts(css(".order h2")) == ["Cat"] and tab.value("Slant of fence 4") == "70"
  expect stars_shown(tab) == ["Cordial gold"]
}

test "if a saved fence is impossible, the game starts afresh, and stars can be earned again" {
  set_time_limit(120s)
  tab = open_bare_belt("Cordial")
  add_fence(tab, 1, -45)
  run_whole_batch(tab)
  expect stars_shown(tab) == ["Cordial gold"]
  text = tab.stored(:local, storage_key) else panic("the fence should be saved")
  tab.store(:local, storage_key, text.replace("45", "0"))
  tab.reload()
  expect fences(tab) == ["45° down"] and tab.is_visible("Add fence 1")
  expect stars_shown(tab) == []
  tab.click("Flip fence 2")
  tab.reload()
  expect stars_shown(tab) == []
  run_whole_batch(tab)
  tab.reload()
  expect stars_shown(tab) == ["Cordial gold"]
}

test "a star whose key is damaged is the only thing lost, and can be won back" {
  set_time_limit(120s)
  tab = open_page()
  tab.click("Flip fence 2")
  run_whole_batch(tab)
  choose(tab, "Drop")
  add_fences(tab, [20, -70])
  run_whole_batch(tab)
  expect stars_shown(tab) == ["Cordial gold", "Drop gold"]
  key = saves(tab).keys().first_where(it => it.contains("drop")) else panic("its star has a key")
  tab.store(:local, key.replace("gold", "gxld"), tab.stored(:local, key))
  tab.store(:local, key, none)
  tab.reload()
  expect stars_shown(tab) == ["Cordial gold"] and fences(tab) == ["20° down", "70° up"]
  run_whole_batch(tab)
  expect stars_shown(tab) == ["Cordial gold", "Drop gold"]
  tab.reload()
  expect stars_shown(tab) == ["Cordial gold", "Drop gold"]
}

test "the game can be played when nothing can be saved" {
  tab = open_bare_belt("Cordial")
  tab.set_storage_full(true)
  add_fence(tab, 1, -45)
  run_whole_batch(tab)
  expect counts(tab) == [12, 0, 0] and stars_shown(tab) == ["Cordial gold"]
}

test "a star that can't be saved gets a notice, and is saved with the next change" {
  set_time_limit(120s)
  tab = open_bare_belt("Cordial")
  add_fence(tab, 1, -45)
  tab.set_storage_full(true)
  expect tab.count(role(:alert)) == 0
  run_whole_batch(tab)
  expect tab.has_text(role(:alert), "save")
  tab.set_storage_full(false)
  choose(tab, "Cat")
  tab.reload()
  expect stars_shown(tab) == ["Cordial gold"]
}

test "the last mold to fill the box is still the starred one after a reload" {
  set_time_limit(120s)
  tab = open_bare_belt("Your own")
  add_fences(tab, first_mold_slants)
  for length in ["60", "61", "60"] {
    tab.click("Reshape it")
    tab.type("Corner 1", length)
    tab.click("Done")
    run_whole_batch(tab)
    tab.reload()
    tab.click("Reshape it")
    tab.type("Corner 1", "80")
    tab.click("Back to my starred shape")
    expect tab.value("Corner 1") == length
    tab.click("Done")
  }
}

test "another tab calls off a batch only by changing its fences" {
  set_time_limit(120s)
  (first, second) = (open_bare_belt("Cordial"), open_page())
  choose(second, "Fish")
  add_fence(first, 1, -45)
  first.click("Run a batch of 12")
  add_fence(second, 2, 30)
  expect first.is_visible("Skip to the end")
  choose(second, "Cordial")
  second.click("Flip fence 1")
  expect fences(first) == ["45° down"] and not first.is_visible("Skip to the end")
  choose(first, "Fish")
  expect fences(first) == ["30° down"]
}

test "a full box gives no star to a shape that another tab has just molded" {
  set_time_limit(120s)
  tab = open_bare_belt("Your own")
  add_fences(tab, first_mold_slants)
  tab.click("Run a batch of 12")
  text = tab.stored(:local, storage_key) else panic("the fences should be saved")
  tab.store(:local, storage_key, text.replace(`"across":8`, `"across":-8`), is_heard: false)
  tab.click("Skip to the end")
  tab.reload()
  expect stars_shown(tab) == []
  tab.click("Reshape it")
  expect tab.value("Balance across") == "-8"
}

// The page wrote this when it kept its stars and fences under one key.
const one_key_save = `{"last_kind":"homemade","lines":{"cordial":{"stations":[null,{"steer":"down","slant":45},{"steer":"up","slant":45},null,null]},"drop":{"stations":[{"steer":"down","slant":20},{"steer":"up","slant":70},null,null,null]},"homemade":{"stations":[{"steer":"down","slant":20},{"steer":"down","slant":55},{"steer":"down","slant":45},{"steer":"up","slant":20},null]}},"medals":{"cordial":"silver","drop":"gold"},"own_mold":{"lengths":[70,34,50,88,44,88,50,34],"across":8,"down":8},"own_medals":[[{"corners":[{"x":0,"y":-60,"radius":10},{"x":24,"y":-24,"radius":10},{"x":50,"y":0,"radius":10},{"x":62,"y":62,"radius":10},{"x":0,"y":44,"radius":10},{"x":-62,"y":62,"radius":10},{"x":-50,"y":0,"radius":10},{"x":-24,"y":-24,"radius":10}],"balance":{"x":8,"y":8}},"gold"]],"starred_mold":{"lengths":[60,34,50,88,44,88,50,34],"across":8,"down":8}}`

test "an earlier page's fences and stars open, and a new star can only better them" {
  set_time_limit(120s)
  tab = open_bare_belt("Cordial")
  tab.store(:local, storage_key, one_key_save)
  tab.reload()
  expect fences(tab) == ["20° down", "55° down", "45° down", "20° up"]
  expect stars_shown(tab) == ["Drop gold", "Cordial silver"]
  tab.click("Reshape it")
  tab.click("Back to my starred shape")
  tab.click("Done")
  add_fence(tab, 5, -20)
  run_whole_batch(tab)
  expect tab.has_text(css(".verdict"), "It can be done with 4 fences.")
  choose(tab, "Cordial")
  expect fences(tab) == ["45° down", "45° up"]
  tab.click("Remove fence 2")
  run_whole_batch(tab)
  tab.reload()
  expect stars_shown(tab) == ["Cordial gold", "Drop gold", "Your own gold"]
}
