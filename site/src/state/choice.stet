// Which opponent has been chosen, and how it's set up, as that's saved in the browser.
import json { Json }
import storage
import ../rules/arrival { Arrival }
import ../rules/counts { Counts }
import ../rules/made_up { MadeUpTeam, MatchCount }
import ../rules/names
import ../rules/opponent { Reading }
import ./teams

pub type Faced = made_up(MadeUpTeam) | own(name: Text)

data Choice {
  made_up_team: MadeUpTeam = :wingers,
  matches: MatchCount = 6,
  reading: Reading = :sharp,
  // The name of one of her own teams, which is faced in place of the made-up one.
  scouted: Text? = none,
  // Only an earlier version set these two. See the foot of this file.
  pasted: Pasted? = none,
  faces_pasted: Bool = false,
}

Choice is Json

live saved = storage.slot("opponent", Choice {})

pub live faced: Faced = match @saved.value.scouted {
  some(name) => :own(name)
  none => :made_up(@saved.value.made_up_team)
}

pub live match_count = @saved.value.matches
pub live reading = @saved.value.reading
pub live is_unreadable = @saved.is_unreadable

pub fn set_match_count(count: MatchCount) { @saved.change(it => it.matches = count) }
pub fn set_reading(reading: Reading) { @saved.change(it => it.reading = reading) }

pub fn face(faced: Faced) {
  @saved.change(it => {
    match faced {
      :made_up(team) => (it.made_up_team, it.scouted) = (team, none)
      :own(name) => it.scouted = copy name
    }

    // This is a later choice than any that the earlier version saved.
    it.faces_pasted = false
  })
}

// The earlier version had no teams. It kept one pasted opponent, and whether that was on the board.
data Pasted { name: Text, seen: Counts } where seen.fit_a_match()

// Whether the opponent is one of her own teams, or is about to become one.
pub live needs_teams = @faced is :own(_) or @saved.value.faces_pasted

// The pasted opponent becomes a match. It's forgotten only once that's on disk, so this may run
// again, here or in another tab.
task adopt_pasted {
  run while not teams.is_loading
  restart on @saved.value.pasted

  pasted = copy (@saved.value.pasted else return)
  name = names.for_team(pasted.name)
  if not (teams.named(name)?.matches.any(one => one.seen == pasted.seen) else false) {
    teams.add(name, [Arrival { name: "", seen: pasted.seen }])
  }

  if @saved.value.faces_pasted { face(:own(name)) }
  await until teams.is_saved
  @saved.change(it => it.pasted = none)
}
