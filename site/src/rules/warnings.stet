// The wording of the warnings about a team's matches.
import ./arrival { Arrival }
import ./counts { Counts }
import ./figures
import ./team { Match, Team }

// Returns none if the sheet would replace no match, as when the team is new.
pub fn of_replacing(team: Team?, arrivals: [Arrival]) -> Text? {
  known = try team
  replaced = arrival.replaced_in(known, arrivals)
  if replaced.is_empty() { return none }
  "{known.name} already has {figures.listed(replaced)}, which will be replaced."
}

// A typical rate is assumed only if no ticked match has any, so one that has none dilutes the rest.
pub fn of_gaps(team: Team) -> List<Text> {
  ticked = team.ticked()
  (no_shots, no_losses) = (lacking(ticked, Counts.has_shots), lacking(ticked, Counts.has_losses))
  var said = List<Text>()
  if not no_shots.is_empty() and no_shots == no_losses {
    return ["{having(no_shots)} no shots and no turnovers, so both rates will be too low."]
  }

  for (names, kind) in [(no_shots, "shots"), (no_losses, "turnovers")] {
    if not names.is_empty() {
      said.push("{having(names)} no {kind}, so the rate of {kind} will be too low.")
    }
  }

  said
}

fn lacking(matches: [Match], has_some: fn(Counts) -> Bool) -> List<Text> {
  if not matches.any(one => has_some(one.seen)) { return [] }
  matches.filter(one => not has_some(one.seen)).map(one => one.name)
}

fn having(names: [Text]) -> Text {
  "{figures.listed(names)} {if names.size == 1 { "has" } else { "have" }}"
}
