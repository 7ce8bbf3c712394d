import ./fixtures { counts_of }
import ./team_samples { home_and_away }

test "the ticked matches that lack shots or turnovers are named, if others have them" {
  shooting = Arrival { name: "Cup", seen: counts_of([("H3", :shot, 1)]) }
  var team = arrival.with_arrivals(home_and_away(), "Rovers", [shooting])
  expect of_gaps(team) == [
    "Home and Away have no shots, so the rate of shots will be too low.",
    "Cup has no turnovers, so the rate of turnovers will be too low.",
  ]
  team.set_tick("Cup", false)
  expect of_gaps(team) == []
}
