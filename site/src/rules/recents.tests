expect edited(["a", "b"], "b", "b2") == ["b2", "a"]
expect opened(["a", "b"], "a", "b") == ["b", "a"]
expect opened([examples.blank, "a"], examples.blank, "b") == ["b", "a"]

test "two edits of one bench are both kept" {
  expect edited(edited(["a"], "a", "left"), "a", "right") == ["right", "left"]
}

test "editing one bench past the likeness of another leaves that other alone" {
  expect edited(edited(["b", "a"], "b", "a"), "a", "c") == ["c", "a"]
}

test "the bench that's left is kept once, whether or not it was still there" {
  expect opened(["a", "b"], "b", "c") == ["c", "a", "b"]
  expect opened(["a2"], "a", "c") == ["c", "a", "a2"]
  expect opened(["a2"], "a", "a") == ["a", "a2"]
}
