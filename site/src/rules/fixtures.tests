// Helpers that several files' tests share.
import ./pitch { Zone }

pub fn zone(name: Str) -> Zone { pitch.named(name) else panic("no zone has that name") }

// The same zone on the other wing.
pub fn mirrored(original: Zone) -> Zone {
  (pitch.lanes - 1 - pitch.lane(original)) * pitch.columns + pitch.column(original)
}
