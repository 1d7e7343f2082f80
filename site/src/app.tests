import test_tabs { css, open_tab }

with test_tabs

test "the first screen draws the search box, and marks what vanished" {
  tab = open_tab("/")
  expect tab.texts(css(".lane:nth-child(3) .marble")) == ["cat", "cats", "cats", "dog"]
  expect tab.texts(css(".lane:nth-child(2) .vanished")) == ["c", "ca", "cat", "catsu", "cats"]
  expect tab.count(css(".cross")) == 5
}
