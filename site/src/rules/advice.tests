import ./fixtures { plan_of, simple_team, zone }

// Every possession starts in A3, where a point of pressing ends 14% of them. Standing off in D3
// takes 10% off the shots there, and a screen in B3 cuts out 6% of the first passes.
test "the best point goes where every possession has to pass" {
  expect best_dab(simple_team(:rigid), plan_of(), :concede_less)
    == Dab { zone: zone("A3"), tactic: :press }
}

test "a zone that has another tactic is left as it is" {
  dab = best_dab(simple_team(:rigid), plan_of(screen: "A3"), :concede_less)
  expect dab is some(found) and found.zone != zone("A3")
}

test "there's no advice once the budget is spent" {
  expect best_dab(simple_team(:rigid), Plan(0), :win_it_high) is none
}

test "there's none when no point would help" {
  var team = simple_team(:rigid)
  team.habits[zone("D3")] = team.habits[zone("A3")]
  expect best_dab(team, plan_of(), :concede_less) is none
}
