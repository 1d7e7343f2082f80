import test_tabs { open_tab }
import ./helpers { open_bench, open_recipe, row_of, send_to_a_friend }

with test_tabs

test "the diagram that's copied is of the bench as it is now" {
  tab = open_tab("/")
  open_bench(tab, "A photo finish")
  tab.click("One tick later")
  tab.click("Export")
  tab.click("Copy")
  expect (tab.copied() else "").lines()[4..] == [
    "tick       0    5    10   15   20   25   30   35   40",
    "edits      ----a-----------b----------c-------------",
    "close      --------------------x--------------------",
    "saves      ---------a-----------b----------c--------   debounce(edits, 5)",
    "stored     ---------a----------|                       until(saves, close)",
    "  dropped                      xb          c",
    "",
    "- At tick 20, stored dropped “x”: it's the signal to finish, so it isn't passed on.",
    "- At tick 21, stored dropped “b”: “x” had already finished the stream, at tick 20.",
    "- At tick 32, stored dropped “c”: “x” had already finished the stream, at tick 20.",
  ]
}

test "each format is copied and downloaded as itself" {
  tab = open_tab("/")
  tab.click("Export")
  tab.click("Markdown")
  tab.click("Copy")
  expect (tab.copied() else "").starts_with("### Where did my keystroke go?")
  tab.click("Recipe")
  tab.click("Download")
  expect tab.downloads().map(file => file.name) == ["recipe.txt"]
}

test "the plain text is downloaded as diagram.txt, and the Markdown as diagram.md" {
  tab = open_recipe("length 55\nkeys: a@1")
  tab.click("Export")
  for label in ["Download", "Markdown", "Download"] { tab.click(label) }
  expect tab.downloads().map(file => file.name) == ["diagram.txt", "diagram.md"]
}

test "a link opens the same bench in another browser" {
  tab = open_tab("/")
  tab.type("Value", "é&#+%")
  other = send_to_a_friend(tab)
  expect (tab.copied() else "").starts_with("http")
  expect row_of(other, "quiet").starts_with("é&#+%@8 cats@14")
}
