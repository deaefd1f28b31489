test "no number of another tab's steps pushes out this tab's own" {
  var edits = Edits("first")
  var shown: Text = "mine"
  for step in 0..5000 {
    edits.follow(shown, Arrival { text: "{step}", step })
    shown = "{step}"
  }

  for _ in 0..5000 { shown = edits.step(:undo, shown) }
  expect shown == "mine" and edits.step(:undo, shown) == "first"
}

test "a burst that ends where it began is no step" {
  var edits = Edits("a")
  edits.follow("a", Arrival { text: "ab", step: 1 })
  edits.follow("ab", Arrival { text: "a", step: 1 })
  expect not edits.can_undo("a")
}

test "deleting what another tab has just typed can be undone" {
  var edits = Edits("a")
  edits.follow("a", Arrival { text: "ab", step: 1 })
  expect edits.can_undo("a") and edits.step(:undo, "a") == "ab"
}

test "typing that's overwritten in the middle of another tab's burst can be brought back" {
  var edits = Edits("")
  edits.follow("", Arrival { text: "a", step: 1 })
  edits.follow("mine", Arrival { text: "ab", step: 1 })
  expect edits.step(:undo, "ab") == "mine" and edits.step(:undo, "mine") == "a"
}
