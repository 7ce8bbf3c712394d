// Reads saved plans one at a time, so that a damaged one takes no other with it.
import json { Json, RawJson }
import ./playbook { Entry, Playbook }

// The saved plans in their order, with none in the place of each that's damaged.
data Pieces { entries: List<Entry?>, open_at: Int? }

// A saved playbook, with its parts still unread.
data Outline is Json { entries: List<RawJson>, open_at: RawJson? = none }

// These are as the page writes them. A name can't hold one that has a quotation mark, since its own
// are escaped.
const entry_start = `{"name":`
const plan_start = `,"plan":`
const entry_end = "]}}"
const open_at_start = `"open_at":`

// Returns none if no plan can be read.
pub fn sound_plans(text: Str) -> Playbook? {
  if json.try_decode<Playbook>(text) is some(whole) { return whole }
  found = split_json(text) else split_broken(text)
  Playbook.of_sound(found.entries, found.open_at)
}

fn split_json(text: Str) -> Pieces? {
  outline = try json.try_decode<Outline>(text)
  Pieces {
    entries: outline.entries.map(raw => json.try_decode<Entry>(raw.text())),
    open_at: outline.open_at?.text().to_int(),
  }
}

// Text that's cut off or garbled isn't JSON, but may still have whole plans in it.
fn split_broken(text: Str) -> Pieces {
  var entries = List<Entry?>()
  for i, piece in text.split_text(entry_start) {
    if i > 0 { entries.push(leading_entry(entry_start + piece)) }

    // A plan that has lost its start is in the piece before, and still has a place in the order.
    for _ in min(i, 1)..piece.split_text(plan_start).size - 1 { entries.push(none) }
  }

  (_, ending) = text.cut_text(open_at_start)
  Pieces { entries, open_at: ending?.cut('}').0.to_int() }
}

// A name may have what looks like an entry's end in it, so each is tried.
fn leading_entry(text: Str) -> Entry? {
  var so_far = "", rest = text
  while rest.cut_text(entry_end) is (part, some(after)) {
    so_far.add(part + entry_end)
    if json.try_decode<Entry>(so_far) is some(entry) { return entry }
    rest = after
  }

  none
}
