// How teams are saved: a record for each match, so that one can change or be damaged by itself.
import json { Json }
import unicode { name_key }
import ./team { Match, Team }

pub data Filed { team_name: Text, played: Match } where played.seen.fit_a_match()

pub Filed is Json

// Names that compare the same have one key, so a match can't be saved twice.
pub fn Filed.record_key(self) -> Text {
  json.encode([name_key(@team_name), name_key(@played.name)])
}

// The teams in order of their names. A record whose names no longer fit its key is damaged, and is
// left out.
pub fn teams_in(records: Map<Text, Filed>) -> List<Team> {
  var groups = Map<Text, List<Filed>>()
  for stored_as, filed in records {
    if stored_as == filed.record_key() {
      groups.get_or_insert(name_key(filed.team_name), []).push(filed)
    }
  }

  groups.keys().sorted().filter_map(found => {
    group = groups[found].sorted_by(filed => filed.played.number)
    Team.of(group[0].team_name, group.map(filed => filed.played))
  })
}

// The keys of the records that `teams_in` leaves out.
pub fn misfiled(records: Map<Text, Filed>) -> List<Text> {
  records.keys().filter(stored_as => stored_as != records[stored_as].record_key())
}

pub fn records_of(scouted: Team?) -> Map<Text, Filed> {
  var records = Map<Text, Filed>()
  known = scouted else return records
  for played in known.matches {
    filed = Filed { team_name: known.name, played }
    records[filed.record_key()] = filed
  }

  records
}
