test "a zone is uncertain until its thirtieth action, and starts aren't actions" {
  var counts = Counts()
  expect counts.record(4, :pass(5), 20) and counts.record(4, :shot, 4)
  expect counts.record(4, :loss, 5) and counts.record(4, :start, 100)
  expect counts.is_uncertain(4) and counts.actions() == 29
  expect counts.record(4, :pass(4), 1)
  expect not counts.is_uncertain(4)
  expect counts.uncertain_zones() == pitch.zones.filter(zone => zone != 4)
}

test "passes into a zone don't make it certain" {
  var counts = Counts()
  expect counts.record(4, :pass(5), 500)
  expect counts.is_uncertain(5)
}

test "a sum has every kind of count, and may be larger than one match's can be" {
  var one = Counts()
  for event in [Event.pass(5), :shot, :loss, :start] { expect one.record(4, event, 4_000_000_000) }
  var both = copy one
  both.add(one)
  for event in [Event.pass(5), :shot, :loss, :start] {
    expect both.zones[4].count_of(event) == 8_000_000_000
  }

  expect both.actions() == 24_000_000_000 and one.fit_a_match() and not both.fit_a_match()
}
