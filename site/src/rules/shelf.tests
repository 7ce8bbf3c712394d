import ./arrival { Arrival }
import ./fixtures { counts_of }

fn team_of(name: Str, matches: [Str]) -> Team {
  seen = counts_of([("A1", :loss, 3)])
  arrival.with_arrivals(none, name, matches.map(called => Arrival { name: called, seen }))
}

test "teams come back as they were, whatever order their records are in and whatever their names" {
  teams: List<Team> = [
    team_of("a", ["z", "b/c", `b","c`]),
    team_of("A/b", ["c"]),
    team_of(`a","b`, ["c"]),
  ]
  var records = Map<Text, Filed>()
  for scouted in teams {
    own = records_of(scouted)
    for stored_as in own.keys().sorted() { records[stored_as] = own[stored_as] }
  }

  expect records.size == 5 and teams_in(records) == [teams[0], teams[2], teams[1]]
}
