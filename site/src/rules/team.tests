import ./arrival { with_arrivals }
import ./fixtures { counts_of }
import ./team_samples { home_and_away, listed, played }

test "the total has just the ticked matches, and the last tick stays" {
  var team = home_and_away()
  expect team.total().actions() == 11
  team.set_tick("Home", false)
  team.set_tick("Away", false)
  expect listed(team) == "(Home 1), Away 10" and team.total().actions() == 10
}

test "deleting the only ticked match ticks the rest, and a team goes with its last" {
  var team = with_arrivals(home_and_away(), "Rovers", [played("Cup", 100)])
  team.set_tick("Home", false)
  expect listed(team.without("Cup")) == "(Home 1), Away 10"
  team.set_tick("Away", false)
  expect listed(team.without("Cup")) == "Home 1, Away 10"
  expect listed(home_and_away().without("Home")?.without("Away")) == "gone"
}

test "a weight stays with its match, and counts only while that's ticked" {
  var team = home_and_away()
  expect not team.is_weighted()
  team.set_weight(" away", 3)
  expect listed(team) == "Home 1, Away 10 ×3" and team.is_weighted()
  team.set_tick("Away", false)
  expect listed(team) == "Home 1, (Away 10 ×3)" and not team.is_weighted()
  expect listed(team.without("Home")) == "Away 10 ×3"
  expect team.rename_match(1, "Cup")
  team = with_arrivals(team, "Rovers", [played(" cup", 20), played("Away", 5)])
  expect listed(team) == "Home 1, Cup 20 ×3, Away 5"
}

test "a match that's the only one ticked is weighted too, against ten typical actions" {
  var team = with_arrivals(home_and_away(), "Rovers", [played("Cup", 30)])
  for name in ["Home", "Away"] { team.set_tick(name, false) }
  team.set_weight("Cup", 3)
  (faced, a1) = (team.as_opponent(:sharp), fixtures.zone("A1"))
  expect faced.seen.actions() == 30
  expect faced.habits[a1] == Opponent(counts_of([("A1", :loss, 90)]), :sharp).habits[a1]
  expect faced.habits[a1] != Opponent(faced.seen, :sharp).habits[a1]
}

data Drawn { rows: List<(Zone, Event, u16)>, is_ticked: Bool, weight: Weight }

test "a weighted match plays as if its rows were repeated, but is recorded once" (
  first: Drawn,
  others: [Drawn],
  reading: Reading,
) {
  var matches = List<Match>(), once = Counts(), repeated = Counts()
  for number, drawn in [Drawn { ..first, is_ticked: true }] + others {
    var seen = Counts()
    for (from, event, times) in drawn.rows {
      _ = seen.record(from, event, times)
      if not drawn.is_ticked { continue }
      _ = once.record(from, event, times)
      for _ in 0..drawn.weight { _ = repeated.record(from, event, times) }
    }

    matches.push(Match { name: "{number}", seen, is_ticked: drawn.is_ticked, weight: drawn.weight })
  }

  team = Team.of("Rovers", matches) else panic("there's a match")
  (faced, plain) = (team.as_opponent(reading), Opponent(repeated, reading))
  expect faced.habits == plain.habits and faced.starts == plain.starts
  expect faced.seen == once and faced.reading == reading
}
