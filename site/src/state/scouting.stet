// The opponent that every plan is up against, which is saved in the browser.
import json { Json }
import storage
import unicode
import widgets/toasts
import ../rules/counts { Counts }
import ../rules/made_up { MatchCount, MadeUpTeam }
import ../rules/opponent { Opponent, Reading }
import ../rules/team { Arrival, Match, is_same_name }
import ./teams

pub const usual_name = "Pasted opponent"

pub data Pasted { name: Text, seen: Counts } where seen.fit_a_match()

pub data Choice {
  made_up_team: MadeUpTeam = :wingers,
  matches: MatchCount = 6,
  reading: Reading = :sharp,
  // The name of one of her own teams, which is faced in place of the made-up one.
  scouted: Text? = none,
  // An earlier version kept its one pasted opponent in these two.
  pasted: Pasted? = none,
  faces_pasted: Bool = false,
}

Choice is Json

live saved = storage.slot("opponent", Choice {})

pub live choice = @saved.value

// Her own team, if one is on the board.
pub live own_team = if @choice.scouted is some(name) { teams.named(name) } else { none }

// Harbor Wanderers takes the place of a team that has gone.
pub live made_up_team: MadeUpTeam = if @choice.scouted is none {
  @choice.made_up_team
} else {
  :wingers
}

pub live is_loading = teams.is_loading and (@choice.scouted is not none or @choice.faces_pasted)
pub live title: Text = @own_team?.name else @made_up_team.title
pub live is_weighted = @own_team?.is_weighted() else false

// What was recorded, in which each action counts once whatever its match's weight.
pub live seen = @own_team?.total() else made_up.scout(@made_up_team, @choice.matches)
pub live opponent = @own_team?.as_opponent(@choice.reading) else Opponent(@seen, @choice.reading)

// The matches that `seen` is the sum of.
pub live ticked = @own_team?.ticked() else numbered(made_up.play(@made_up_team, @choice.matches))

fn numbered(played: [Counts]) -> List<Match> {
  List.filled_by(played.size, at => Match { name: "Match {at + 1}", seen: played[at] })
}

task report_damage {
  run while @saved.is_unreadable

  notice = "The saved opponent couldn't be read, so you're up against {@title}."
  toasts.show(notice, kind: :warning, duration: 0s)
}

task report_no_teams {
  run while teams.is_unavailable and @choice.scouted is not none and @own_team is none

  notice = "This browser wouldn't open your teams, so you're up against {@title}."
  toasts.show(notice, kind: :warning, duration: 0s)
}

// The earlier version's opponent becomes a match. It's forgotten only once that's on disk, so this
// may run again, here or in another tab.
task adopt_pasted {
  run while not teams.is_loading
  restart on @choice.pasted

  pasted = copy (@choice.pasted else return)
  name = team_name(pasted.name)
  if not (teams.named(name)?.matches.any(one => one.seen == pasted.seen) else false) {
    teams.add(name, [Arrival { name: "", seen: pasted.seen }])
  }

  if @choice.faces_pasted { face_scouted(name) }
  await until teams.is_saved
  @saved.change(it => it.pasted = none)
}

pub fn team_name(typed: Str) -> Text {
  if unicode.trim(typed).is_empty() { usual_name } else { unicode.trim(typed) }
}

// A made-up team's name is in use too, unless one of hers had it before that was refused.
pub fn is_made_up(name: Str) -> Bool {
  teams.named(name) is none and MadeUpTeam.all.any(other => is_same_name(other.title, name))
}

pub fn face(made_up_team: MadeUpTeam) {
  @saved.change(it => (it.made_up_team, it.scouted, it.faces_pasted) = (made_up_team, none, false))
}

pub fn face_scouted(name: Str) {
  @saved.change(it => (it.scouted, it.faces_pasted) = (Text(name), false))
}

// Returns false if the name is in use.
pub fn rename(name: Str, typed: Str) -> Bool {
  new_name = team_name(typed)
  was_faced = is_same_name(@title, name)
  if is_made_up(new_name) or not teams.rename(name, new_name) { return false }
  if was_faced and teams.named(new_name) is not none { face_scouted(new_name) }
  true
}

pub fn set_matches(matches: MatchCount) { @saved.change(it => it.matches = matches) }
pub fn set_reading(reading: Reading) { @saved.change(it => it.reading = reading) }
