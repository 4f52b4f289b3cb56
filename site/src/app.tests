import test_tabs { css, open_tab, role }

with test_tabs

test "choosing a chocolate shows its card" {
  tab = open_tab("/")
  expect tab.is_visible(role(:img, "Cordial, with 1 flat side"))
  tab.click(role(:tab, "Heart"))
  expect tab.texts(css(".order h2")) == ["Heart"]
  expect tab.is_visible(role(:img, "Heart, with 3 flat sides"))
}

test "the help opens and closes" {
  tab = open_tab("/")
  tab.click("How it works")
  expect tab.has_text(role(:dialog), "balance point")
  tab.click("Back to the belt")
  expect tab.count(role(:dialog)) == 0
}
