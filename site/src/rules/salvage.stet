// Reads saved plans one at a time, so that a damaged one takes no other with it.
import json { Json, RawJson }
import ./playbook { Entry, Playbook }

// The saved plans in their order, with none in the place of each that's damaged. Broken text may
// have lost others without a trace.
data Pieces { entries: List<Entry?>, open_at: Int?, is_complete: Bool }

// A saved playbook, with its parts still unread.
data Outline is Json { entries: List<RawJson>, open_at: RawJson? = none }

// These are as the page writes them. A name can't hold one that has a quotation mark, since its own
// are escaped.
const entry_start = `{"name":`
const plan_start = `,"plan":`
const entry_end = "]}}"
const open_at_start = `"open_at":`

// Returns none if no plan can be read.
pub fn sound_plans(text: Str) -> Playbook? {
  if json.try_decode<Playbook>(text) is some(whole) { return whole }
  found = split(text)
  Playbook.of_sound(found.entries, found.open_at)
}

// Says what `sound_plans` leaves out of a text. Returns none if nothing is lost.
pub fn explain(text: Str) -> Text? {
  found = split(text)
  lost = found.entries.count(entry => entry is none)
  left_out = "{lost.with_noun("plan was", "plans were")} left out."
  book = Playbook.of_sound(found.entries, found.open_at) else {
    unread = "The saved plans couldn't be read, so the starter plans are shown."
    return if found.is_complete and lost > 0 { "{unread} {left_out}" } else { unread }
  }

  if found.is_complete and lost == 0 { return none }
  var words = if found.is_complete {
    "The saved plans were partly damaged, so {left_out}"
  } else {
    "The saved plans were partly damaged. {book.entries.size.with_noun("plan", "plans")} could be read, and any others were left out."
  }

  if found.open_at is some(at) and found.entries.get(at) is some(none) {
    words.add(" The open one was damaged, so {book.open().name} is open instead.")
  }

  words
}

fn split(text: Str) -> Pieces { split_json(text) else split_broken(text) }

fn split_json(text: Str) -> Pieces? {
  outline = try json.try_decode<Outline>(text)
  Pieces {
    entries: outline.entries.map(raw => json.try_decode<Entry>(raw.text())),
    open_at: outline.open_at?.text().to_int(),
    is_complete: true,
  }
}

// Text that's cut off or garbled isn't JSON, but may still have whole plans in it.
fn split_broken(text: Str) -> Pieces {
  var entries = List<Entry?>()
  for i, piece in text.split_text(entry_start) {
    if i > 0 { entries.push(leading_entry(entry_start + piece)) }

    // A plan that has lost its start is in the piece before, and still has a place in the order.
    for _ in min(i, 1)..piece.split_text(plan_start).size - 1 { entries.push(none) }
  }

  (_, ending) = text.cut_text(open_at_start)
  Pieces { entries, open_at: ending?.cut('}').0.to_int(), is_complete: false }
}

// A name may have what looks like an entry's end in it, so each is tried.
fn leading_entry(text: Str) -> Entry? {
  var so_far = "", rest = text
  while rest.cut_text(entry_end) is (part, some(after)) {
    so_far.add(part + entry_end)
    if json.try_decode<Entry>(so_far) is some(entry) { return entry }
    rest = after
  }

  none
}
