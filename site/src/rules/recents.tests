expect edited(["a", "b"], "b", "b2") == ["b2", "a"]
expect opened(["a", "b"], "a", "b") == ["b", "a"]
expect opened([examples.blank, "a"], examples.blank, "b") == ["b", "a"]

test "two edits of one bench are both kept" {
  expect edited(edited(["a"], "a", "left"), "a", "right") == ["right", "left"]
}

test "editing one bench past the likeness of another leaves that other alone" {
  expect edited(edited(["b", "a"], "b", "a"), "a", "c") == ["c", "a"]
}

test "only the oldest is forgotten" {
  kept = opened(List.filled_by(max_kept, at => "{at}"), "0", "new")
  expect kept.size == 30 and kept.last() == "28"
}
