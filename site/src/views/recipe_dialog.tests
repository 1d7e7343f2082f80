import test_tabs { css, open_tab }
import ./helpers { row_of }

with test_tabs

test "a recipe is applied only once it's right, and can be undone" {
  tab = open_tab("/")
  tab.click("Edit as text")
  tab.type("Recipe", "a: x@1 y@2\nb = throttle(c, 5)")
  expect tab.texts(css(".mistake")) == ["Line 2: No row above is called “c”."]
  expect tab.is_disabled("Apply")
  tab.type("Recipe", "a: x@1 y@2\nb = throttle(a, 5)")
  tab.click("Apply")
  expect row_of(tab, "b") == "x@1"
  tab.click("Undo")
  expect row_of(tab, "results") == "cats@21 dog@39"
}

test "a recipe that's canceled changes nothing, and isn't there next time" {
  tab = open_tab("/")
  tab.click("Edit as text")
  tab.type("Recipe", "a:")
  tab.click("Cancel")
  tab.click("Edit as text")
  expect tab.value("Recipe").starts_with("# Where did my keystroke go?")
}

// The field keeps Tab for indenting, until Escape has been pressed.
test "a recipe can be applied with only a keyboard" {
  tab = open_tab("/")
  tab.click("Edit as text")
  tab.type("Recipe", "a: x@1")
  for key in ["escape", "tab", "tab", "enter"] { tab.press(key) }
  expect row_of(tab, "a") == "x@1"
}

test "the browser asks before a reload, just when that would lose a recipe" {
  tab = open_tab("/")
  tab.click("Edit as text")
  tab.reload()
  expect tab.browser_messages().is_empty()
  tab.click("Edit as text")
  tab.type("Recipe", "a: x@1")
  tab.reload()
  expect tab.browser_messages() == ["Leave site?"]
}

test "no way of moving about or backing out loses a recipe, short of pressing Cancel" {
  set_time_limit(5m)
  tab = open_tab("/")
  tab.click("Edit as text")
  tab.type("Recipe", "a: x@1")
  tab.focus(each("Recipe", "Cancel", "Apply"))
  for _ in 0..3 { tab.press(each("escape", "tab")) }
  expect tab.count(css("dialog")) == 1 and tab.value("Recipe").trim() == "a: x@1"
}

test "Escape closes the dialog if there's nothing to lose" {
  tab = open_tab("/")
  tab.click("Edit as text")
  tab.press("escape")
  expect tab.count(css("dialog")) == 0
}
