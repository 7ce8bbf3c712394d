// A sheet that hasn't been used yet.
import json { Json }

// `copy_of` is the team of hers that it was filled in from, which already has these counts.
pub data Draft { text: Text = "", copy_of: Text? = none }

pub Draft is Json

// An earlier version saved the text alone.
pub fn from_saved(saved: Str) -> Draft? {
  json.try_decode<Draft>(saved) else Draft { text: try json.try_decode<Text>(saved) }
}

expect from_saved(`"A3,B2\n"`) == Draft { text: "A3,B2\n" } and from_saved("[") is none
