test "a zone is uncertain until its thirtieth action, and starts aren't actions" {
  var counts = Counts()
  expect counts.record(4, :pass(5), 20) and counts.record(4, :shot, 4)
  expect counts.record(4, :loss, 5) and counts.record(4, :start, 100)
  expect counts.is_uncertain(4) and counts.actions() == 29
  expect counts.record(4, :pass(4), 1)
  expect not counts.is_uncertain(4)
}

test "passes into a zone don't make it certain" {
  var counts = Counts()
  expect counts.record(4, :pass(5), 500)
  expect counts.is_uncertain(5)
}
