// The playbook, which is saved in the browser, and its history for Undo.
import storage
import extra/undo
import widgets/toasts
import ../rules/plan { Budget, Plan }
import ../rules/playbook { Entry, Playbook }
import ../rules/salvage

const saved_key = "playbook"

var history = undo.History<Playbook>.new(max_steps: 200)

// The gesture that made the latest step. More changes of the same one join that step.
var last_gesture: Int? = none
var gestures_begun = 0

// The plans as this tab last saved them.
var own_entries = List<Entry>()

live saved = storage.slot(
  saved_key,
  Playbook.starter(),
  from_text: salvage.sound_plans,
  on.outside_change: hear_other_tab(),
)

pub live book = @saved.value
pub live open = @book.open().plan
pub live can_undo = @history.can_undo()
pub live can_redo = @history.can_redo()

task check_first_load { check_for_damage() }

fn check_for_damage() {
  text = Storage.get(:local, saved_key) else return
  notice = salvage.explain(text) else return
  toasts.show(notice, kind: :warning, duration: 0s)

  // The slot sets text aside under this key only if it can read none of it.
  _ = Storage.set(:local, "{saved_key}.unread", text)
}

// A gesture is a run of changes, such as a stroke, that Undo takes back together.
pub fn begin_gesture() -> Int {
  @gestures_begun += 1
  @gestures_begun
}

pub fn set_plan(changed: Plan, gesture: Int? = none) {
  change(next => next.set_plan(changed), gesture: gesture)
}

pub fn start_blank() { change(next => next.add("New plan", Plan(@open.budget))) }
pub fn duplicate() { change(next => next.add(@book.open().name, @open)) }
pub fn rename(name: Str) { change(next => next.rename(name)) }

// The toolbar's Undo may have scrolled out of sight, so a toast offers to bring the plan back.
pub action remove(position: Int) {
  overlap if running

  gone = copy @book.entries[position]
  change(next => next.remove(position))
  if await toasts.show_with_button("Deleted {gone.name}.", "Bring it back")
      and not @book.entries.has(gone) {
    change(next => next.add(gone.name, gone.plan))
  }
}

// Looking at another plan changes none, so it's no step of its own.
pub fn turn_to(position: Int) {
  @last_gesture = none
  @saved.change(it => it.turn_to(position))
}

pub fn clear() { set_plan(Plan(@open.budget)) }

// Returns false if more than that is already painted.
pub fn set_budget(budget: Budget) -> Bool {
  var changed = copy @open
  is_allowed = changed.set_budget(budget)
  set_plan(changed)
  is_allowed
}

fn change(make_change: fn(edit Playbook), gesture: Int? = none) {
  var next = copy @book
  make_change(edit next)
  if next == @book { return }
  if gesture is none or gesture != @last_gesture { @history.record(@book) }
  @last_gesture = gesture
  save(next)
}

pub fn step_back() {
  var earlier = copy @book
  if @history.undo(edit earlier) { jump_to(earlier) }
}

pub fn step_forward() {
  var later = copy @book
  if @history.redo(edit later) { jump_to(later) }
}

fn jump_to(take version: Playbook) {
  @last_gesture = none
  version.turn_to_change(@book)
  save(version)
}

// Another tab may have saved something that this one hasn't heard of. A change to the older
// playbook would erase that, so it's dropped, and the newer one is shown.
fn save(next: Playbook) {
  known = copy @book
  @own_entries = next.entries
  was_current = @saved.change(it => {
    if it != known { return false }
    it = next
    true
  })

  if not was_current { forget_history() }
}

// Undo would erase what another tab has done to the plans, so that ends this tab's history.
fn hear_other_tab() {
  check_for_damage()
  if @book.entries != @own_entries { forget_history() }
}

fn forget_history() {
  @last_gesture = none
  @history.clear()
}
