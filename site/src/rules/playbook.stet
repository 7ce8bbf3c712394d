// An analyst's named plans, one of which is open on the board.
import json { Json }
import ./names
import ./plan { Plan }

pub data Entry { name: Text, plan: Plan }

pub type Playbook { pub readonly entries: List<Entry>, pub readonly open_at: Int }
  // There's always a plan to paint on.
  claim 0 <= @open_at < @entries.size

pub Entry is Json
pub Playbook is Json

const usual_budget = 24

// A first visit has a plan with effort left to spend, and two finished ones to compare it with.
pub fn Playbook.starter() -> Playbook {
  var mine = Plan(usual_budget), high = Plan(usual_budget), low = Plan(usual_budget)
  mine.paint_named(:press, "B1 B1 B2 C1 C1 C2")
  mine.paint_named(:screen, "E2 E3 E3 E4")
  mine.paint_named(:stand_off, "G2 G3 G3")
  high.paint_named(:press, "A2 A3 A3 A4 B1 B1 B2 B2 B3 B3 B4 B4 B5 B5")
  high.paint_named(:screen, "C1 C1 C2 C2 C3 C3 C4 C4 C5 C5")
  low.paint_named(:screen, "F1 F2 F2 F3 F3 F4 F4 F5")
  low.paint_named(:stand_off, "G1 G2 G2 G3 G3 G3 G4 G4 G5 H2 H2 H3 H3 H3 H4 H4")
  entries: List<Entry> = [
    Entry { name: "My plan", plan: mine },
    Entry { name: "High press", plan: high },
    Entry { name: "Low block", plan: low },
  ]

  Playbook { entries, open_at: 0 }
}

// Leaves out the damaged plans, which are given as none. Returns none if that's all of them.
pub fn Playbook.of_sound(saved: [Entry?], was_open: Int?) -> Playbook? {
  claim (result is none) == every entry in saved { entry is none }
  claim if result is some(book) { book.entries == saved.filter_map(entry => entry) }

  // No sound plan is lost because another is damaged.
  claim every entry in saved {
    if entry is some(sound) { result is some(book) and book.entries.has(sound) }
  }

  // The plan that was open stays open, or else the first one opens.
  claim if result is some(book) {
    if was_open is some(at) and 0 <= at < saved.size and saved[at] is some(sound) {
      book.open() == sound
    } else {
      book.open_at == 0
    }
  }

  var entries = List<Entry>(), open_at = 0
  for position, entry in saved {
    sound = entry else continue
    if position == was_open { open_at = entries.size }
    entries.push(sound)
  }

  if entries.is_empty() { return none }
  Playbook { entries, open_at }
}

pub fn Playbook.open(self) -> read Entry { @entries[@open_at] }

// Puts a changed plan in place of the open one.
pub fn Playbook.set_plan(edit self, take changed: Plan) {
  claim @open_at == old @open_at and @open() == Entry { name: old @open().name, plan: changed }
  claim @entries.without(@open_at) == (old @entries).without(@open_at)

  @entries[@open_at].plan = changed
}

pub fn Playbook.turn_to(edit self, position: Int) {
  claim @entries == old @entries
  claim @open_at == if 0 <= position < @entries.size { position } else { old @open_at }

  if 0 <= position < @entries.size { @open_at = position }
}

// Opens the first plan that differs from another version's, unless plans were added or removed.
pub fn Playbook.turn_to_change(edit self, other: Playbook) {
  claim @entries == old @entries

  if @entries.size != other.entries.size { return }
  for position in 0..@entries.size {
    if @entries[position] != other.entries[position] { return @turn_to(position) }
  }
}

// Adds a plan and opens it.
pub fn Playbook.add(edit self, name: Str, take added: Plan) {
  claim @entries == old @entries + [@open()] and @open().plan == added

  @entries.push(Entry { name: unused_name(@entries, name), plan: added })
  @open_at = @entries.size - 1
}

// A blank name is ignored, and one that another plan has gets a number after it.
pub fn Playbook.rename(edit self, name: Str) {
  claim @open().plan == old @open().plan
  claim @entries.without(@open_at) == (old @entries).without(@open_at)

  if name.is_blank() or name.trim() == @open().name { return }
  var others = copy @entries
  _ = others.remove(@open_at)
  @entries[@open_at].name = unused_name(others, name.trim())
}

// The last plan can't be removed. The open plan stays open, unless it's the one that goes.
pub fn Playbook.remove(edit self, position: Int) {
  spec can_go = old @entries.size > 1 and 0 <= position < old @entries.size
  claim @entries == if can_go { (old @entries).without(position) } else { old @entries }
  claim position == old @open_at or @open() == old @open()

  if @entries.size == 1 or not 0 <= position < @entries.size { return }
  _ = @entries.remove(position)
  if position < @open_at or @open_at == @entries.size { @open_at -= 1 }
}

fn unused_name(entries: [Entry], wanted: Str) -> Text {
  claim every entry in entries { entry.name != result }

  names.first_unused(wanted, wanted, name => entries.any(entry => entry.name == name))
}
