// The analyst's own teams, which are saved in the browser.
import storage
import widgets/toasts
import ../rules/arrival { Arrival }
import ../rules/names { is_same_name }
import ../rules/shelf { Filed }
import ../rules/team { Team, Weight }

const saved_name = "matches"

// Twenty seasons are megabytes, which would crowd the plans out of the storage that slots share.
live saved = storage.records<Filed>(saved_name)
live damaged = @saved.unreadable + shelf.misfiled(@saved.all)

// The keys of the damaged records that she has been told of, and of those that have been copied.
var reported = Set<Text>()
var set_aside = Set<Text>()

pub live all = shelf.teams_in(@saved.all)
pub live is_loading = @saved.is_loading
pub live is_unavailable = @saved.is_unavailable
pub live is_saved = @saved.is_saved

task report_damage {
  restart on @damaged

  @reported = Set.of(@damaged.filter(stored_as => @reported.has(stored_as)))
  found = @damaged.filter(stored_as => not @reported.has(stored_as))
  if found.is_empty() { return }
  left_out = found.size.with_noun("match was", "matches were")
  notice = "The saved teams were partly damaged, so {left_out} left out."
  toasts.show(notice, kind: :warning, duration: 0s)
  @reported = Set.of(@damaged)
  keep_copies(found)
}

action keep_copies(keys: List<Text>) {
  queue if running

  for stored_as in keys {
    :found(file) = await Storage.get_file("{saved_name}/{stored_as}") else continue
    if await Storage.set_file("{saved_name}.unread/{stored_as}", file) { @set_aside.add(stored_as) }
  }
}

pub fn named(name: Str) -> Team? { @all.first_where(other => is_same_name(other.name, name)) }

pub fn add(name: Str, arrivals: [Arrival]) {
  before = named(name)
  save(before, arrival.with_arrivals(before, name, arrivals))
}

pub fn set_tick(name: Str, match_name: Str, is_ticked: Bool) {
  change(name, team => team.set_tick(match_name, is_ticked))
}

pub fn set_weight(name: Str, match_name: Str, weight: Weight) {
  change(name, team => team.set_weight(match_name, weight))
}

// Returns false if another of her teams has the name.
pub fn rename(name: Str, new_name: Str) -> Bool {
  if not is_same_name(name, new_name) and named(new_name) is not none { return false }
  change(name, team => team.rename(new_name))
  true
}

// Returns false if another of the team's matches has the name.
pub fn rename_match(name: Str, match_name: Str, typed: Str) -> Bool {
  at = named(name)?.position_of(match_name) else return true
  var is_free = true
  change(name, team => is_free = team.rename_match(at, typed))
  is_free
}

pub fn remove(name: Str) { save(named(name), none) }

pub fn remove_match(name: Str, match_name: Str) {
  before = named(name)
  save(before, before?.without(match_name))
}

// Another tab may have deleted the team, and then nothing happens.
fn change(name: Str, make_change: fn(edit Team)) {
  before = named(name) else return
  var after = copy before
  make_change(edit after)
  save(before, after)
}

// Only the records that differ are written, so other matches and teams aren't touched. Damaged
// ones go too, once there's a copy of them.
fn save(before: Team?, after: Team?) {
  for stored_as in @damaged.filter(found => @set_aside.has(found)) { @saved.remove(stored_as) }
  @set_aside = Set()

  wanted = shelf.records_of(after)
  for stored_as, _ in shelf.records_of(before) {
    if not wanted.has(stored_as) { @saved.remove(stored_as) }
  }

  for stored_as, filed in wanted {
    if @saved.all.get(stored_as) != filed { @saved.set(stored_as, filed) }
  }
}
