// The dialog that takes an opponent's counts or events, pasted or from a file.
import browser
import storage
import text_search
import uploads
import extra/code_view
import widgets/combobox
import widgets/dialog
import widgets/toasts
import ../rules/count_sheet
import ../rules/draft { Draft }
import ../rules/figures
import ../rules/frame { Frame, Scale, Side }
import ../rules/sheet { Sheet }
import ../rules/team { Arrival }
import ../state/scouting
import ../state/teams
import ./sheet_preview { HowItWasRead, SheetPreview }
import ./sight

// With a season in the field, the browser takes a second over each key that's typed in the dialog.
const longest_in_field = 500_000

// A copy of the sheet, for after a reload, if there's room. Each tab has its own.
live saved = storage.slot(
  "draft of counts",
  Draft {},
  from_text: draft.from_saved,
  area: :session,
  shows_notice: false,
)

// These outlast the dialog, so that closing it by mistake loses nothing.
var sheet = @saved.value
var typed_name: Text? = none
var match_name = ""
var picked_team = ""
var frame = Frame {}

task keep_draft {
  restart on @sheet

  @saved.set(@sheet)
}

// The field's own Undo doesn't cover text that the page writes, so a toast offers it back.
action replace_sheet(later: Draft) {
  overlap if running

  earlier = copy @sheet
  @sheet = later
  if earlier.text.is_blank() or earlier.text == later.text { return }
  if await toasts.show_with_button("Replaced what was in the field.", "Put it back") {
    @sheet = earlier
  }
}

fn warning_for(team_name: Str, arrivals: [Arrival]) -> Text? {
  known = try teams.named(team_name)
  replaced = known.replaced_by(arrivals)
  if replaced.is_empty() { return none }
  "{known.name} already has {figures.listed(replaced)}, which will be replaced."
}

pub view PasteDialog(on.close) {
  var problem: Text? = none
  live parsed = Sheet.of(@sheet.text)
  live team_names: List<Text> = if @parsed is :events(events) { events.teams() } else { [] }
  live picked: Text? = if @team_names.has(@picked_team) {
    @picked_team
  } else {
    @team_names.first()
  }

  live names_matches = @parsed is :events(events) and events.names_matches()
  live preview = @parsed.preview(@picked else "", @frame)

  // Counts that came from her team would be counted twice if they were added to it.
  live copy_name: Text? = if @parsed is :events(_) {
    none
  } else {
    @sheet.copy_of.map(source => team.name_for_copy(source, teams.all))
  }

  live shown_name: Text =
    @typed_name else @picked else @copy_name else scouting.scouted?.name else ""
  live name = scouting.team_name(@shown_name)
  live arrivals: List<Arrival> = match @preview {
    :ready(counted) if @names_matches => counted.matches
    :ready(counted) => counted.matches.map(one => Arrival { ..one, name: @match_name })
    :refused(_) => []
  }

  live warning = warning_for(@name, @arrivals)
  live sighting = sight.sighting("replaced", @warning)

  // Half-typed counts aren't a mistake yet, but events that don't fit the header or pitch are.
  live misfit: Text? = if @preview is :refused(mistake)
      and (@parsed is :events(_) or mistake.is_misfit()) {
    mistake.explain()
  } else {
    none
  }

  task forget_problem {
    restart on @sheet, @frame, @picked, @name

    @problem = none
  }

  // An emptied field is still a copy until the dialog is opened again, since she may paste it back.
  task forget_source {
    if @sheet.text.is_blank() { @sheet.copy_of = none }
  }

  fn fill(text: Str, copy_of: Text? = none) {
    @problem = none
    replace_sheet(Draft { text, copy_of })
  }

  action read_file(file: File) {
    restart if running

    if await Files.read_text(file) is some(text) {
      fill(text)
    } else {
      refuse("That file isn't UTF-8 text.")
    }
  }

  // The reason is just above the buttons, where it's clear of a toast.
  fn refuse(reason: Text) {
    @problem = reason
    Window.scroll_into_view("use-counts")
  }

  fn submit() {
    if @preview is :refused(mistake) { return refuse(mistake.explain()) }
    if scouting.is_made_up(@name) {
      return refuse("{@name} is a made-up team. Give yours another name.")
    }

    if @sighting.is_unseen {
      // Leaving a field puts away the list of teams and a phone's keyboard, which may cover it.
      document.get_element_by_id("use-counts")?.focus(prevent_scroll: true)
      return @sighting.show_more()
    }

    // The name that's offered for a copy changes as soon as it's in use.
    chosen = copy @name
    teams.add(chosen, @arrivals)
    scouting.face_scouted(chosen)

    // Otherwise the next match's rows would be pasted after these, and would replace this one.
    (@sheet, @typed_name, @match_name) = (Draft {}, none, "")
    on.close()
  }

  <dialog.Dialog
    aria-label="Paste an opponent's counts or events"
    class="paste"
    on.close={on.close()}
  >
    <form on.submit={submit()}>
      <h2>"Paste an opponent's counts or events"</h2>
      <Format/>
      if @sheet.text.size > longest_in_field {
        <div id="long-sheet" class="alert row">
          "This sheet is too long to show here."
          <button type="button" class="small" on.click={fill("")}>"Remove it"</button>
        </div>
      } else {
        // The field keeps Tab until Escape is pressed, so that Escape mustn't close the dialog.
        <code_view.CodeField
          aria-label="Counts"
          on.keydown.escape.prevent={}
          autofocus
          placeholder="from,to,count"
          value={edit @sheet.text}
        />
      }
      <div class="row">
        <uploads.FileButton
          class="small"
          accept=".csv,.tsv,.txt"
          multiple={false}
          on.files={for file in value { read_file(file) }}
        >
          "Open a file"
        </uploads.FileButton>
        <button
          type="button"
          class="small"
          on.click={fill(count_sheet.write(scouting.seen), copy_of: scouting.scouted?.name)}
        >
          "Fill in from {scouting.title}"
        </button>
      </div>
      if @parsed is :events(_) {
        <EventChoices team_names={@team_names} picked={@picked else ""}/>
      }
      <div class="fields">
        <TeamName text={@shown_name}/>
        if not @names_matches {
          <label>"Match name" <input placeholder="Optional" value={edit @match_name}/></label>
        }
      </div>
      if @preview is :ready(counted) {
        <SheetPreview team_name={@name} arrivals={@arrivals} warning={@warning}>
          if @parsed is :events(events) { <HowItWasRead events={events} counted={counted}/> }
        </SheetPreview>
      }
      if (@problem else @misfit) is some(message) {
        <p class="alert danger" role="alert">{message}</p>
      }
      <footer>
        <button type="button" on.click={on.close()}>"Cancel"</button>
        <button id="use-counts" class="primary" disabled={teams.is_loading}>
          "Use these counts"
        </button>
      </footer>
    </form>
  </dialog.Dialog>
}

view TeamName(text: Str) {
  live known = teams.all.map(other => other.name).filter(name => text_search.contains(name, text))

  <label>
    "Team name"
    <combobox.Combobox
      maxlength="40"
      placeholder={scouting.usual_name}
      text={text}
      options={@known}
      no_options=""
      on.input={@typed_name = value}
      on.pick={@typed_name = value}
    >
      view row(name) { {name} }
    </combobox.Combobox>
  </label>
}

view EventChoices(team_names: [Text], picked: Str) {
  <div class="fields">
    <label>
      "Pitch size"
      <select value={edit @frame.scale}>
        for scale in Scale.all { <option value={scale.name}>{scale.label()}</option> }
      </select>
    </label>
    <label>
      "y starts at"
      <select value={edit @frame.side}>
        for side in Side.all { <option value={side.name}>"Their {side.name}"</option> }
      </select>
    </label>
    if not team_names.is_empty() {
      <label>
        "Team in the sheet"
        <select value={picked} on.change={@picked_team = value}>
          for name in team_names { <option value={name}>{name}</option> }
        </select>
      </label>
    }
  </div>
}

view Format() {
  <div class="format">
    <p>
      "Give one row for each thing that happened, with commas or tabs. They attack from column A to H, and lane 1 is their left. Passes alone will do."
    </p>
    <dl>
      <dt>"A3,B2,14"</dt><dd>"14 completed passes from A3 to B2"</dd>
      <dt>"G3,shot,5"</dt><dd>"5 shots from G3"</dd>
      <dt>"G3,lost,9"</dt><dd>"9 turnovers in G3"</dd>
      <dt>"start,A3,20"</dt><dd>"20 possessions that began in A3"</dd>
    </dl>
    <p>
      "Or give events, under a header with "<code>"type, x, y, end_x, end_y"</code>" and perhaps "
      <code>"outcome, team, match"</code>"."
    </p>
  </div>
}
