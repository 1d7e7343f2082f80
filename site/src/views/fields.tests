import test_tabs { BrowserTab, css, open_tab }

with test_tabs

table Field | label: Str | opener: Str {
  value     | "Value"    | "cat in keys at tick 5"
  row_name  | "Name"     | "Row quiet"
  title     | "Title"    | "Details"
  note      | "Note"     | "Details"
}

fn shows_mine(tab: BrowserTab) -> Bool {
  tab.texts(css("hgroup, .lanes")).any(text => text.contains("mine"))
}

test "a visit to any field is one step for Undo, however it's left" {
  (tab, field) = (open_tab("/"), each(Field.all))
  tab.click(field.opener)
  tab.type(field.label, "mine")
  tab.press(each("escape", "tab", "enter"))
  tab.type("Setting of results", "3")
  tab.click("Undo")
  expect tab.value("Setting of results") == "7" and shows_mine(tab)
  tab.click("Undo")
  expect tab.is_disabled("Undo") and not shows_mine(tab)
}
