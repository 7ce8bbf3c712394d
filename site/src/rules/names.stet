// How the names of teams and matches are compared and chosen.
import unicode { name_key }

pub const usual_team_name = "Pasted opponent"

pub fn is_same_name(a: Str, b: Str) -> Bool { name_key(a) == name_key(b) }

pub fn for_team(typed: Str) -> Text {
  if unicode.trim(typed).is_empty() { usual_team_name } else { unicode.trim(typed) }
}
