import ./team_samples { listed, played }

test "a blank name becomes the first that neither the team nor the sheet uses" {
  var team = with_arrivals(none, "Rovers", [played(" \u{a0}", 1), played("match 3", 3)])
  team = with_arrivals(team, "rovers", [played("", 4), played("MATCH 2", 2), played("", 5)])
  expect listed(team) == "Match 1 1, match 3 3, Match 4 4, MATCH 2 2, Match 5 5"
  expect team.name == "Rovers"
}

test "a name that's there replaces that match, in its place and ticked, whatever its case" {
  var team = with_arrivals(none, "Rovers", [played(" Été ", 1), played("Away", 10)])
  team.set_tick("Été", false)
  expect listed(with_arrivals(team, "Rovers", [played(" éTÉ", 2)])) == "Été 2, Away 10"
}
