import ./fixtures { counts_of, zone }

test "counts are blended with ten actions of a typical team" {
  seen = counts_of([("G3", :pass(zone("H3")), 50), ("G3", :shot, 15), ("G3", :loss, 25)])
  habit = Opponent(seen, :sharp).habits[zone("G3")]
  typical = style.typical.habit(zone("G3"))
  expect habit.passes[zone("H3")].is_near(0.5 + typical.passes[zone("H3")] / 10.0, 1e-12)
  expect habit.shot.is_near(0.15 + typical.shot / 10.0, 1e-12)
  expect habit.loss.is_near(0.25 + typical.loss / 10.0, 1e-12)
}

test "a zone with no record plays like a typical team" {
  habit = Opponent(counts_of([("A1", :loss, 5), ("A1", :shot, 5)]), :sharp).habits[zone("G3")]
  expect habit.shot.is_near(style.typical.habit(zone("G3")).shot, 1e-12)
}

test "a record of passes alone gets typical rates of shots and losses" {
  habit = Opponent(counts_of([("G3", :pass(zone("H3")), 5000)]), :sharp).habits[zone("G3")]
  typical = style.typical.habit(zone("G3"))
  expect habit.shot.is_near(typical.shot, 1e-12) and habit.loss.is_near(typical.loss, 1e-12)
}

test "possessions start where they were seen to" {
  starts = Opponent(counts_of([("C2", :start, 990)]), :sharp).starts
  expect 0.99 < starts[zone("C2")] < 0.991 and starts.sum().is_near(1.0, 1e-12)
}

test "a habit's shares add up to one, whatever was recorded" (rows: [(Zone, counts.Event, u32)]) {
  var seen = Counts()
  for (from, event, times) in rows { _ = seen.record(from, event, times) }
  for habit in Opponent(seen, :sharp).habits {
    expect (habit.passes.sum() + habit.shot + habit.loss).is_near(1.0, 1e-9) and habit.loss > 0.0
  }
}

test "shots and losses are each assumed only if the whole record has none" {
  typical = style.typical.habit(zone("G3"))
  only_shots = counts_of([("G3", :pass(zone("H3")), 90), ("H3", :shot, 1)])
  habit = Opponent(only_shots, :sharp).habits[zone("G3")]
  expect habit.shot < typical.shot / 10.0 and habit.loss.is_near(typical.loss, 1e-12)

  only_losses = counts_of([("G3", :pass(zone("H3")), 90), ("H3", :loss, 1)])
  other = Opponent(only_losses, :sharp).habits[zone("G3")]
  expect other.loss < typical.loss / 10.0 and other.shot.is_near(typical.shot, 1e-12)
}

test "what a record leaves out has the typical share in every zone" (
  rows: [(Zone, counts.Event, u32)],
) {
  left_out = each(counts.Event.shot, counts.Event.loss)
  var seen = Counts()
  for (from, event, times) in rows {
    if event != left_out { _ = seen.record(from, event, times) }
  }

  for from, habit in Opponent(seen, :sharp).habits {
    typical = style.typical.habit(Zone(from))
    if left_out == :shot { expect habit.shot.is_near(typical.shot, 1e-12) }
    if left_out == :loss { expect habit.loss.is_near(typical.loss, 1e-12) }
  }
}
