expect edited(["a", "b"], "b", "b2") == ["b2", "a"]
expect with_on_top(["a", "b"], "b") == ["b", "a"]
expect with_on_top(["a", "b"], "c") == ["c", "a", "b"]
expect opened(["a", "b"], "a", "b") == ["b", "a"]
expect opened([examples.blank, "a"], examples.blank, "b") == ["b", "a"]

test "two edits of one bench are both kept" {
  expect edited(edited(["a"], "a", "left"), "a", "right") == ["right", "left"]
}

test "editing one bench past the likeness of another leaves that other alone" {
  expect edited(edited(["b", "a"], "b", "a"), "a", "c") == ["c", "a"]
}

test "the bench that's left is kept once, whether or not it was still there" {
  expect opened(["a", "b"], "b", "c") == ["c", "a", "b"]
  expect opened(["a2"], "a", "c") == ["c", "a", "a2"]
  expect opened(["a2"], "a", "a") == ["a", "a2"]
}

fn deleting(edit kept: List<Text>, recipe: Str) -> Deletion {
  delete(edit kept, Entry { recipe, older_copies: 0 }) else panic("it isn't there")
}

// With so few recipes, copies are common.
type Recipe = a | b | c

test "deleting takes out just the bench that was pointed at, whatever was saved since" (
  listed: List<Recipe>,
  newer: List<Recipe>,
  pick: u8,
) {
  if listed.is_empty() { return }
  (shown, since) = (listed.map(it => "{it.name}"), newer.map(it => "{it.name}"))
  at = Int(pick) % shown.size
  var kept = since + shown
  deletion = delete(edit kept, entries(shown)[at]) else panic("it wasn't found")
  expect kept == since + shown[..at] + shown[at + 1..]
  put_back(edit kept, deletion, "open")
  expect kept == since + shown
}

test "a bench that another tab has edited meanwhile isn't deleted" {
  var kept = edited(["a", "b"], "b", "b2")
  expect delete(edit kept, entries(["a", "b"])[1]) is none
  expect kept == ["b2", "a"]
}

test "a bench goes back below those that have been used since" {
  var kept: List<Text> = ["open", "a", "b", "c"]
  deletion = deleting(edit kept, "a")
  kept = opened(edited(kept, "open", "open2"), "open2", "b")
  put_back(edit kept, deletion, "b")
  expect kept == ["b", "open2", "a", "c"]
}

test "a bench that another tab has saved again isn't put back twice" {
  var kept: List<Text> = ["open", "a"]
  deletion = deleting(edit kept, "a")
  kept = opened(kept, "a", "b")
  put_back(edit kept, deletion, "open")
  expect kept == ["b", "a", "open"]
}

test "a bench is put back even while the open one is edited past its likeness" {
  var kept: List<Text> = ["open", "a"]
  deletion = deleting(edit kept, "a")
  kept = edited(kept, "open", "a")
  put_back(edit kept, deletion, "a")
  expect edited(kept, "a", "b") == ["b", "a"]
}

test "links go on top in the order that they were opened, and the rest keep theirs" {
  links = ["x", "b", "y", "x"].map(recipe => Link { id: uuid.nil, recipe })
  expect with_links(["a", "b", "c"], links, []) == ["x", "y", "b", "a", "c"]
  expect with_links(["a", "b", "c"], links, [uuid.nil]) == ["a", "b", "c"]
}
