// Who the opponent is, how well we know them, and how they react to what's painted.
import ../rules/figures
import ../rules/made_up { MatchCount }
import ../rules/opponent { Reading }
import ../state/board
import ../state/choice
import ../state/scouting
import ./housekeeping { RenameAndDelete }
import ./match_list { MatchList }

pub view OpponentPanel() {
  <section id="opponent">
    <header>
      <hgroup>
        <h2>{scouting.title}</h2>
        <p>
          if scouting.own_team is none {
            "Made up. {scouting.made_up_team.summary}."
          } else if scouting.is_weighted {
            "The ticked matches, weighted."
          } else {
            "The sum of the ticked matches."
          }
        </p>
      </hgroup>
      if scouting.own_team is some(team) { <RenameAndDelete team_name={team.name}/> }
    </header>
    <div>
      <h3 id="reading-label">"They avoid guarded options"</h3>
      <div class="segmented" role="group" aria-labelledby="reading-label">
        for reading in Reading.all {
          <button
            class="small"
            aria-pressed={reading == choice.reading}
            on.click={choice.set_reading(reading)}
          >
            {reading.label}
          </button>
        }
      </div>
    </div>
    if scouting.own_team is some(team) {
      <MatchList key={team.name} team={team}/>
    } else {
      <div>
        <h3>"Matches scouted: {choice.match_count}"</h3>
        <input
          type="range"
          aria-label="Matches scouted"
          min="1"
          max={made_up.max_matches}
          value={Int(choice.match_count)}
          on.input={if MatchCount.of(value) is some(count) { choice.set_match_count(count) }}
        />
      </div>
    }
    <Evidence/>
  </section>
}

view Evidence() {
  live uncertain = scouting.seen.uncertain_zones().size
  live share = figures.percent(board.analysis.uncertain_share(scouting.seen), places: 0)

  <p id="evidence">
    "{scouting.seen.actions().with_noun("action", "actions")} recorded. "
    if @uncertain == 0 {
      "No zone is uncertain."
    } else {
      "{@uncertain.with_noun("zone is", "zones are")} uncertain, with {@share} of their touches."
    }
    if not scouting.seen.has_shots() { " No shots were given, so typical rates are assumed." }
    if not scouting.seen.has_losses() { " No turnovers were given, so typical rates are assumed." }
    if not scouting.seen.has_starts() { " No starts were given, so a typical team's are assumed." }
  </p>
}
