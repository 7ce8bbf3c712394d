// The matches of one of her own teams, which of them count, and how many times.
import ../rules/team { Match, Team, Weight, max_weight }
import ../rules/warnings
import ../state/teams
import ./housekeeping { RenameAndDelete }

pub view MatchList(team: Team) {
  live ticks = team.ticked().size

  <div>
    <h3 id="matches-label">"Matches: {@ticks} of {team.matches.size} ticked"</h3>
    <ul id="matches" aria-labelledby="matches-label" tabindex="-1">
      for one in team.matches key one.name {
        <MatchRow team_name={team.name} one={one} is_last_tick={one.is_ticked and @ticks == 1}/>
      }
    </ul>
  </div>
  for warning in warnings.of_gaps(team) {
    <p class="alert warning shortfall" role="status">{warning}</p>
  }
}

view MatchRow(team_name: Str, one: Match, is_last_tick: Bool) {
  <li>
    <label data-tip={if is_last_tick { "One match has to stay ticked" } else { none }}>
      <input
        type="checkbox"
        checked={one.is_ticked}
        disabled={is_last_tick}
        on.change={teams.set_tick(team_name, one.name, checked)}
      />
      <span>{one.name}</span>
    </label>
    <small class="muted">{one.seen.actions().with_noun("action", "actions")}</small>
    <select
      aria-label="Weight of {one.name}"
      value={Int(one.weight)}
      on.change={
        if Weight.of(value) is some(weight) { teams.set_weight(team_name, one.name, weight) }
      }
    >
      for weight in 1..=max_weight { <option value={weight}>"×{weight}"</option> }
    </select>
    <RenameAndDelete team_name={team_name} match_name={one.name}/>
  </li>
}
