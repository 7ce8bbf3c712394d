fn names(book: Playbook) -> List<Text> { book.entries.map(entry => entry.name) }

test "the starter's first plan has effort left, and the others use it all" {
  expect Playbook.starter().entries.map(entry => entry.plan.left()) == [11, 0, 0]
}

test "a new plan gets a name of its own, and is opened" {
  var book = Playbook.starter()
  for _ in 0..2 { book.add("Low block", Plan(5)) }
  expect names(book) == ["My plan", "High press", "Low block", "Low block 2", "Low block 3"]
  expect book.open().name == "Low block 3"
}

test "renaming trims, ignores a blank, and never makes two names the same" {
  var book = Playbook.starter()
  for (typed, kept) in [
    ("  Trap ", "Trap"), (" ", "Trap"), ("Trap", "Trap"), ("Low block", "Low block 2"),
  ] {
    book.rename(typed)
    expect book.open().name == kept
  }
}

test "removing plans stops at the last one" {
  var book = Playbook.starter()
  book.turn_to(2)
  book.remove(2)
  expect book.open().name == "High press"
  for _ in 0..3 { book.remove(0) }
  expect names(book) == ["High press"]
}
