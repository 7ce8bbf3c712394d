// The matches that a sheet brings: naming them, and adding them to a team.
import unicode
import ./counts { Counts }
import ./names { is_same_name }
import ./team { Team, keeps_weights }

// A match that's been read from a sheet. Its name may be blank.
pub data Arrival { name: Text, seen: Counts }

// The names that a sheet's matches will have in a team, which may be new.
pub fn names_for(team: Team?, arrivals: [Arrival]) -> List<Text> {
  claim result.size == arrivals.size
  claim every at, name in result { is_given_or_unused(name, arrivals[at], team) }

  var taken = arrivals.map(arrival => arrival.name), given = List<Text>()
  if team is some(known) { taken.append(known.matches.map(one => one.name)) }
  for done, arrival in arrivals {
    invariant given.size == done

    name = names.for_match(arrival.name, taken)
    taken.push(copy name)
    given.push(name)
  }

  given
}

spec fn is_given_or_unused(name: Str, arrival: Arrival, team: Team?) -> Bool {
  name == unicode.trim(arrival.name)
    or if team is some(known) {
      every one in known.matches { not is_same_name(one.name, name) }
    } else {
      true
    }
}

// The names of the matches that a sheet would replace, which she has to be warned of.
pub fn replaced_in(team: Team, arrivals: [Arrival]) -> List<Text> {
  claim every one in team.matches {
    result.has(one.name)
      == any arrival in arrivals { is_same_name(one.name, unicode.trim(arrival.name)) }
  }

  arrivals
    .filter_map(arrival => team.position_of(unicode.trim(arrival.name)))
    .map(at => team.matches[at].name)
}

// Adds a sheet's matches to a team, or to a new one that has this name.
pub fn with_arrivals(team: Team?, name: Str, arrivals: [Arrival]) -> Team {
  require arrivals.size > 0

  // A match that the sheet doesn't name is as it was, so one with a blank name replaces none.
  claim if team is some(known) { keeps_unnamed(known, result, arrivals) }
  claim keeps_weights(if team is some(known) { known.matches } else { [] }, result.matches)

  given = names_for(team, arrivals)
  var grown = team else Team(name, given[0], arrivals[0].seen)
  for at, arrival in arrivals { grown.put(given[at], arrival.seen) }

  grown
}

spec fn keeps_unnamed(before: Team, after: Team, arrivals: [Arrival]) -> Bool {
  before.matches.size <= after.matches.size and every at, one in before.matches {
    (any arrival in arrivals { is_same_name(one.name, unicode.trim(arrival.name)) })
      or after.matches[at] == one
  }
}
