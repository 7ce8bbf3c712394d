// The opponent on the board, which every plan is up against.
import widgets/toasts
import ../rules/counts { Counts }
import ../rules/made_up { MadeUpTeam }
import ../rules/names { is_same_name }
import ../rules/opponent { Opponent }
import ../rules/team { Match }
import ./choice
import ./teams

// Her own team, if one is on the board.
pub live own_team = if choice.faced is :own(name) { teams.named(name) } else { none }

// Harbor Wanderers takes the place of a team that has gone.
pub live made_up_team: MadeUpTeam = if choice.faced is :made_up(team) { team } else { :wingers }

pub live is_loading = teams.is_loading and choice.needs_teams
pub live title: Text = @own_team?.name else @made_up_team.title
pub live is_weighted = @own_team?.is_weighted() else false

// What was recorded, in which each action counts once whatever its match's weight.
pub live seen = @own_team?.total() else made_up.scout(@made_up_team, choice.match_count)
pub live opponent = @own_team?.as_opponent(choice.reading) else Opponent(@seen, choice.reading)

// The matches that `seen` is the sum of.
pub live ticked = @own_team?.ticked() else numbered(made_up.play(@made_up_team, choice.match_count))

fn numbered(played: [Counts]) -> List<Match> {
  List.filled_by(played.size, at => Match { name: "Match {at + 1}", seen: played[at] })
}

task report_damage {
  run while choice.is_unreadable

  notice = "The saved opponent couldn't be read, so you're up against {@title}."
  toasts.show(notice, kind: :warning, duration: 0s)
}

task report_no_teams {
  run while teams.is_unavailable and choice.faced is :own(_) and @own_team is none

  notice = "This browser wouldn't open your teams, so you're up against {@title}."
  toasts.show(notice, kind: :warning, duration: 0s)
}

// A made-up team's name is in use too, unless one of hers had it before that was refused.
pub fn is_made_up(name: Str) -> Bool {
  teams.named(name) is none and MadeUpTeam.all.any(other => is_same_name(other.title, name))
}

// The board follows a team that's renamed. Returns false if the name is in use.
pub fn rename_team(name: Str, typed: Str) -> Bool {
  new_name = names.for_team(typed)
  was_faced = is_same_name(@title, name)
  if is_made_up(new_name) or not teams.rename(name, new_name) { return false }
  if was_faced and teams.named(new_name) is not none { choice.face(:own(new_name)) }
  true
}

pub fn remove_team(name: Str) {
  teams.remove(name)
  forget_gone_team()
}

// A team goes with its last match.
pub fn remove_match(team_name: Str, match_name: Str) {
  teams.remove_match(team_name, match_name)
  forget_gone_team()
}

// Otherwise a later team of the same name would take the board unasked.
fn forget_gone_team() {
  if @own_team is none { choice.face(:made_up(@made_up_team)) }
}
