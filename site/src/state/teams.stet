// The analyst's own teams, which are saved in the browser.
import storage
import ../rules/shelf { Filed }
import ../rules/team { Arrival, Team, is_same_name }

// Twenty seasons are megabytes, which would crowd the plans out of the storage that slots share.
live saved = storage.records<Filed>("matches")

pub live all = shelf.teams_in(@saved.all)
pub live is_loading = @saved.is_loading
pub live is_saved = @saved.is_saved

pub fn named(name: Str) -> Team? { @all.first_where(other => is_same_name(other.name, name)) }

pub fn add(name: Str, arrivals: [Arrival]) {
  before = named(name)
  save(before, team.with_arrivals(before, name, arrivals))
}

pub fn set_tick(name: Str, match_name: Str, is_ticked: Bool) {
  var changed = named(name) else return
  changed.set_tick(match_name, is_ticked)
  save(named(name), changed)
}

// Only the records that differ are written, so other matches and teams aren't touched.
fn save(before: Team?, after: Team?) {
  wanted = shelf.records_of(after)
  for stored_as, _ in shelf.records_of(before) {
    if not wanted.has(stored_as) { @saved.remove(stored_as) }
  }

  for stored_as, filed in wanted {
    if @saved.all.get(stored_as) != filed { @saved.set(stored_as, filed) }
  }
}
