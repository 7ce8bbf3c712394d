import ./fixtures { counts_of, plan_of, simple_opponent, zone }

// Every possession starts in A3, where a point of pressing ends 14% of them. Standing off in D3
// takes 10% off the shots there, and a screen in B3 cuts out 6% of the first passes.
test "the best point goes where every possession has to pass" {
  expect best_dab(simple_opponent(:rigid), plan_of(), :concede_less)
    == Dab { zone: zone("A3"), tactic: :press }
}

test "a zone that has another tactic is left as it is" {
  dab = best_dab(simple_opponent(:rigid), plan_of(screen: "A3"), :concede_less)
  expect dab is some(found) and found.zone != zone("A3")
}

test "there's no advice once the budget is spent" {
  expect best_dab(simple_opponent(:rigid), Plan(0), :win_it_high) is none
}

test "there's none when no point would help" {
  var opponent = simple_opponent(:rigid)
  opponent.habits[zone("D3")] = opponent.habits[zone("A3")]
  expect best_dab(opponent, plan_of(), :concede_less) is none
}

// They shoot at once from H3. A press would stop 4% of the shots, and standing off stops none, but
// makes them 10% worse.
test "conceding less goes by goals, and not by shots" {
  seen = counts_of([("H3", :start, 1_000_000), ("H3", :shot, 1_000_000), ("A1", :loss, 1)])
  expect best_dab(Opponent(seen, :sharp), plan_of(), :concede_less)
    == Dab { zone: zone("H3"), tactic: :stand_off }
}

// They go from A1 straight to H1. With A1 full, only a screen on the way can win it in their half.
test "winning it high can take a screen" {
  seen = counts_of([
    ("A1", :start, 1_000_000), ("A1", :pass(zone("H1")), 1_000_000), ("H1", :loss, 1_000_000),
  ])
  dab = best_dab(Opponent(seen, :rigid), plan_of(stand_off: "A1 A1 A1"), :win_it_high)
  expect dab is some(found)
    and found.tactic == :screen
    and pitch.name(found.zone) is "B1" | "C1" | "D1"
}
