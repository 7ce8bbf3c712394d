// Small teams, for the tests of changing one.
import ./arrival { Arrival, with_arrivals }
import ./fixtures { counts_of }
import ./team { Team }

// A match that's known by its number of actions.
pub fn played(name: Str, actions: u32) -> Arrival {
  Arrival { name, seen: counts_of([("A1", :loss, actions)]) }
}

pub fn home_and_away() -> Team {
  with_arrivals(none, "Rovers", [played("Home", 1), played("Away", 10)])
}

// As in "Home 1 ×2, (Away 10)", where Away is at ×1 and isn't ticked.
pub fn listed(team: Team?) -> Text {
  found = team else return "gone"
  found.matches
    .map(one => {
      weight = if one.weight == 1 { "" } else { " ×{one.weight}" }
      words = "{one.name} {one.seen.actions()}{weight}"
      if one.is_ticked { words } else { "({words})" }
    })
    .join(", ")
}
