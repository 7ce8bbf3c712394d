// A sheet that hasn't been used yet.
import json { Json }
import ./names { is_same_name }
import ./team { Team }

// `copy_of` is the team of hers that it was filled in from, which already has these counts.
pub data Draft { text: Text = "", copy_of: Text? = none }

pub Draft is Json

// The first of "Rovers copy", "Rovers copy 2" and so on that none of her teams has.
pub fn name_for_copy(source: Str, teams: [Team]) -> Text {
  claim every other in teams { not is_same_name(other.name, result) }

  wanted = "{source} copy"
  names.first_unused(wanted, wanted, name => teams.any(other => is_same_name(other.name, name)))
}

// An earlier version saved the text alone.
pub fn from_saved(saved: Str) -> Draft? {
  json.try_decode<Draft>(saved) else Draft { text: try json.try_decode<Text>(saved) }
}

expect from_saved(`"A3,B2\n"`) == Draft { text: "A3,B2\n" } and from_saved("[") is none
