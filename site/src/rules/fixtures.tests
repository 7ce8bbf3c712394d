// Helpers that several files' tests share.
import ./counts { Counts, Event }
import ./pitch { Zone }

pub fn zone(name: Str) -> Zone { pitch.named(name) else panic("no zone has that name") }

// The same zone on the other wing.
pub fn mirrored(original: Zone) -> Zone {
  (pitch.lanes - 1 - pitch.lane(original)) * pitch.columns + pitch.column(original)
}

// Counts from rows of a zone's name, what happened there, and how often.
pub fn counts_of(rows: [(Str, Event, u32)]) -> Counts {
  var seen = Counts()
  for (name, event, times) in rows {
    if not seen.record(zone(name), event, times) { panic("that count is too large") }
  }

  seen
}
