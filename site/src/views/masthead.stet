// The page's title, and the fixture: which plan is up against whom.
import icons { Icon }
import ../rules/made_up { MadeUpTeam }
import ../state/choice
import ../state/plans
import ../state/scouting
import ../state/teams
import ./guide { Guide }
import ./paste_dialog { PasteDialog }

pub view Masthead() {
  var is_pasting = false
  var shows_guide = false

  <header class="masthead">
    <h1>"Pressing Zone Painter"</h1>
    <div class="fixture">
      <input
        aria-label="Plan name"
        data-tip="Rename this plan"
        maxlength="40"
        key={plans.book.open_at}
        value={plans.book.open().name}
        on.change={plans.rename(value)}
      />
      <span class="muted">"against"</span>
      <OpponentPicker/>
    </div>
    <nav>
      <button class="ghost" aria-label="Paste counts" on.click={@is_pasting = true}>
        <Icon name={icons.clipboard_paste}/><span>"Paste counts"</span>
      </button>
      <button class="ghost" aria-label="How it works" on.click={@shows_guide = true}>
        <Icon name={icons.circle_help}/><span>"How it works"</span>
      </button>
    </nav>
    if @shows_guide { <Guide on.close={@shows_guide = false}/> }
    if @is_pasting { <PasteDialog on.close={@is_pasting = false}/> }
  </header>
}

// This comes before the name of one of her own teams, to tell it from a made-up one.
const own = "own:"

view OpponentPicker() {
  live faced: Text = if scouting.own_team is some(team) {
    own + team.name
  } else {
    scouting.made_up_team.name
  }

  fn face(picked: Str) {
    if MadeUpTeam.from_name(picked) is some(team) { choice.face(:made_up(team)) }
    if picked.strip_prefix(own) is some(name) { choice.face(:own(name)) }
  }

  <select aria-label="Opponent" value={@faced} on.change={face(value)}>
    for team in MadeUpTeam.all { <option value={team.name}>{team.title}</option> }
    for team in teams.all key team.name { <option value={own + team.name}>{team.name}</option> }
  </select>
}
