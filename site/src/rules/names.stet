// How the names of teams, matches and plans are compared and chosen.
import unicode { name_key }

pub const usual_team_name = "Pasted opponent"

// This is for teams and matches. Plans' names differ if their case does.
pub fn is_same_name(a: Str, b: Str) -> Bool { name_key(a) == name_key(b) }

pub fn for_team(typed: Str) -> Text {
  if unicode.trim(typed).is_empty() { usual_team_name } else { unicode.trim(typed) }
}

// A blank name becomes the first of "Match 1", "Match 2" and so on that isn't taken.
pub fn for_match(typed: Str, taken: [Text]) -> Text {
  claim if unicode.trim(typed).is_empty() {
    every other in taken { not is_same_name(other, result) }
  } else {
    result == unicode.trim(typed)
  }

  if not unicode.trim(typed).is_empty() { return unicode.trim(typed) }
  first_unused("Match 1", "Match", name => taken.any(other => is_same_name(other, name)))
}

// Tries one name, and then the stem with 2, 3 and so on after it.
pub fn first_unused(first: Str, stem: Str, is_taken: pure fn(Str) -> Bool) -> Text {
  claim not is_taken(result)

  var name: Text = first, number = 1
  while is_taken(name) {
    number += 1
    name = "{stem} {number}"
  }

  name
}
