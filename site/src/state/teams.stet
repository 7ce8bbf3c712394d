// The analyst's own teams, which are saved in the browser.
import storage
import ../rules/shelf { Filed }
import ../rules/team { Arrival, Team, is_same_name }

// Twenty seasons are megabytes, which would crowd the plans out of the storage that slots share.
live saved = storage.records<Filed>("matches")

pub live all = shelf.teams_in(@saved.all)
pub live is_loading = @saved.is_loading
pub live is_saved = @saved.is_saved

pub fn named(name: Str) -> Team? { @all.first_where(other => is_same_name(other.name, name)) }

pub fn add(name: Str, arrivals: [Arrival]) {
  before = named(name)
  save(before, team.with_arrivals(before, name, arrivals))
}

pub fn set_tick(name: Str, match_name: Str, is_ticked: Bool) {
  var changed = named(name) else return
  changed.set_tick(match_name, is_ticked)
  save(named(name), changed)
}

// Returns false if another of her teams has the name.
pub fn rename(name: Str, new_name: Str) -> Bool {
  if not is_same_name(name, new_name) and named(new_name) is not none { return false }
  var changed = named(name) else return true
  changed.rename(new_name)
  save(named(name), changed)
  true
}

// Returns false if another of the team's matches has the name.
pub fn rename_match(name: Str, match_name: Str, typed: Str) -> Bool {
  var changed = named(name) else return true
  is_free = changed.rename_match(changed.position_of(match_name) else return true, typed)
  save(named(name), changed)
  is_free
}

pub fn remove(name: Str) { save(named(name), none) }

pub fn remove_match(name: Str, match_name: Str) {
  before = named(name) else return
  save(before, before.without(match_name))
}

// Only the records that differ are written, so other matches and teams aren't touched.
fn save(before: Team?, after: Team?) {
  wanted = shelf.records_of(after)
  for stored_as, _ in shelf.records_of(before) {
    if not wanted.has(stored_as) { @saved.remove(stored_as) }
  }

  for stored_as, filed in wanted {
    if @saved.all.get(stored_as) != filed { @saved.set(stored_as, filed) }
  }
}
