// The dialog that takes an opponent's counts or events, pasted or from a file.
import browser
import text_search
import uploads
import widgets/combobox
import widgets/dialog
import ../rules/frame { Scale, Side }
import ../rules/names
import ../state/pasting
import ../state/scouting
import ../state/teams
import ./sheet_preview { HowItWasRead, SheetPreview }
import ./sight

// With a season in the field, the browser takes a second over each key that's typed in the dialog.
const longest_in_field = 500_000

pub view PasteDialog(on.close) {
  live form = pasting.form()
  live sighting = sight.sighting("replaced", @form.warning)

  action read_file(file: File) {
    restart if running

    if await Files.read_text(file) is some(text) { return @form.fill(text) }
    @form.refuse_file()
    show_refusal()
  }

  // The reason is just above the buttons, where it's clear of a toast.
  fn show_refusal() { Window.scroll_into_view("use-counts") }

  fn submit() {
    if not @form.check() { return show_refusal() }
    if @sighting.is_unseen {
      // Leaving a field puts away the list of teams and a phone's keyboard, which may cover it.
      document.get_element_by_id("use-counts")?.focus(prevent_scroll: true)
      return @sighting.show_more()
    }

    @form.add_matches()
    on.close()
  }

  <dialog.Dialog
    aria-label="Paste an opponent's counts or events"
    class="paste"
    on.close={on.close()}
  >
    <form on.submit={submit()}>
      <h2>"Paste an opponent's counts or events"</h2>
      <Format/>
      <SheetField on.remove={@form.fill("")}/>
      <div class="row">
        <uploads.FileButton
          class="small"
          accept=".csv,.tsv,.txt"
          multiple={false}
          on.files={for file in value { read_file(file) }}
        >
          "Open a file"
        </uploads.FileButton>
        <button type="button" class="small" on.click={@form.fill_from_board()}>
          "Fill in from {scouting.title}"
        </button>
      </div>
      if @form.sheet is :events(_) {
        <EventChoices team_names={@form.sheet_teams} picked={@form.picked_team else ""}/>
      }
      <div class="fields">
        <TeamName text={@form.team_field}/>
        if not @form.names_matches { <MatchName/> }
      </div>
      if @form.preview is not :refused(_) {
        <SheetPreview team_name={@form.team_name} arrivals={@form.arrivals} warning={@form.warning}>
          if @form.preview is :events(counted) { <HowItWasRead counted={counted}/> }
        </SheetPreview>
      }
      if @form.refusal is some(reason) { <p class="alert danger" role="alert">{reason}</p> }
      <footer>
        <button type="button" on.click={on.close()}>"Cancel"</button>
        <button id="use-counts" class="primary" disabled={teams.is_loading}>
          "Use these counts"
        </button>
      </footer>
    </form>
  </dialog.Dialog>
}

view SheetField(on.remove) {
  if pasting.draft.text.size > longest_in_field {
    <div id="long-sheet" class="alert row">
      "This sheet is too long to show here."
      <button type="button" class="small" on.click={on.remove()}>"Remove it"</button>
    </div>
  } else {
    // The field keeps Tab until Escape is pressed, so that Escape mustn't close the dialog.
    <pasting.DraftField
      aria-label="Counts"
      on.keydown.escape.prevent={}
      autofocus
      placeholder="from,to,count"
    />
  }
}

view TeamName(text: Str) {
  live known = teams.all.map(other => other.name).filter(name => text_search.contains(name, text))

  <label>
    "Team name"
    <combobox.Combobox
      maxlength="40"
      placeholder={names.usual_team_name}
      text={text}
      options={@known}
      no_options=""
      on.input={pasting.type_team_name(value)}
      on.pick={pasting.type_team_name(value)}
    >
      view row(name) { {name} }
    </combobox.Combobox>
  </label>
}

view MatchName() {
  <label>
    "Match name"
    <input
      placeholder="Optional"
      value={pasting.match_name}
      on.input={pasting.type_match_name(value)}
    />
  </label>
}

view EventChoices(team_names: [Text], picked: Str) {
  <div class="fields">
    <label>
      "Pitch size"
      <select value={pasting.frame.scale} on.change={pasting.set_scale(value)}>
        for scale in Scale.all { <option value={scale.name}>{scale.label()}</option> }
      </select>
    </label>
    <label>
      "y starts at"
      <select value={pasting.frame.side} on.change={pasting.set_side(value)}>
        for side in Side.all { <option value={side.name}>"Their {side.name}"</option> }
      </select>
    </label>
    if not team_names.is_empty() {
      <label>
        "Team in the sheet"
        <select value={picked} on.change={pasting.pick_team(value)}>
          for name in team_names { <option value={name}>{name}</option> }
        </select>
      </label>
    }
  </div>
}

view Format() {
  <div class="format">
    <p>
      "Give one row for each thing that happened, with commas or tabs. They attack from column A to H, and lane 1 is their left. Passes alone will do."
    </p>
    <dl>
      <dt>"A3,B2,14"</dt><dd>"14 completed passes from A3 to B2"</dd>
      <dt>"G3,shot,5"</dt><dd>"5 shots from G3"</dd>
      <dt>"G3,lost,9"</dt><dd>"9 turnovers in G3"</dd>
      <dt>"start,A3,20"</dt><dd>"20 possessions that began in A3"</dd>
    </dl>
    <p>
      "Or give events, under a header with "<code>"type, x, y, end_x, end_y"</code>" and perhaps "
      <code>"outcome, team, match"</code>"."
    </p>
  </div>
}
