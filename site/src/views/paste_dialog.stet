// The dialog that takes an opponent's counts, pasted or from a file.
import storage
import text_search
import uploads
import extra/code_view
import widgets/combobox
import widgets/dialog
import widgets/toasts
import ../rules/count_sheet
import ../rules/counts { Counts }
import ../rules/figures
import ../rules/team { Arrival }
import ../state/scouting
import ../state/teams

// A copy of the sheet, for after a reload, if there's room. Each tab has its own.
live draft = storage.slot("draft of counts", "", area: :session, shows_notice: false)

// These outlast the dialog, so that closing it by mistake loses nothing.
var sheet = @draft.value
var typed_name: Text? = none
var match_name = ""

task keep_draft {
  restart on @sheet

  @draft.set(@sheet)
}

// The field's own Undo doesn't cover text that the page writes, so a toast offers it back.
action replace_sheet(text: Text) {
  overlap if running

  earlier = copy @sheet
  @sheet = text
  if earlier.is_blank() or earlier == text { return }
  if await toasts.show_with_button("Replaced what was in the field.", "Put it back") {
    @sheet = earlier
  }
}

pub view PasteDialog(on.close) {
  var problem: Text? = none
  live shown_name: Text = @typed_name else scouting.scouted?.name else ""
  live name = scouting.team_name(@shown_name)

  fn fill(text: Str) {
    @problem = none
    replace_sheet(text)
  }

  action read_file(file: File) {
    restart if running

    if await Files.read_text(file) is some(text) {
      fill(text)
    } else {
      @problem = "That file isn't UTF-8 text."
    }
  }

  fn submit() {
    seen = count_sheet.parse(@sheet) catch mistake {
      @problem = mistake.explain()
      return
    }

    if scouting.is_made_up(@name) {
      @problem = "{@name} is a made-up team. Give yours another name."
      return
    }

    teams.add(@name, [Arrival { name: @match_name, seen }])
    scouting.face_scouted(@name)

    // Otherwise the next match's rows would be pasted after these, and would replace this one.
    (@sheet, @typed_name, @match_name) = ("", none, "")
    on.close()
  }

  <dialog.Dialog aria-label="Paste an opponent's counts" class="paste" on.close={on.close()}>
    <form on.submit={submit()}>
      <h2>"Paste an opponent's counts"</h2>
      <Format/>
      // The field keeps Tab until Escape is pressed, so that Escape mustn't close the dialog.
      <code_view.CodeField
        aria-label="Counts"
        on.keydown.escape.prevent={}
        autofocus
        placeholder="from,to,count"
        value={edit @sheet}
        on.input={@problem = none}
      />
      <div class="row">
        <uploads.FileButton
          class="small"
          accept=".csv,.tsv,.txt"
          multiple={false}
          on.files={for file in value { read_file(file) }}
        >
          "Open a file"
        </uploads.FileButton>
        <button type="button" class="small" on.click={fill(count_sheet.write(scouting.seen))}>
          "Fill in from {scouting.title}"
        </button>
      </div>
      <div class="fields">
        <TeamName text={@shown_name}/>
        <label>
          "Match name" <input placeholder={unused_name(@name)} value={edit @match_name}/>
        </label>
      </div>
      <Replaced team_name={@name} names={[@match_name]}/>
      if @problem is some(message) { <p class="alert danger" role="alert">{message}</p> }
      <footer>
        <button type="button" on.click={on.close()}>"Cancel"</button>
        <button class="primary" disabled={teams.is_loading}>"Use these counts"</button>
      </footer>
    </form>
  </dialog.Dialog>
}

fn unused_name(team_name: Str) -> Text {
  team.names_for(teams.named(team_name), [Arrival { name: "", seen: Counts() }])[0]
}

view TeamName(text: Str) {
  live known = teams.all.map(other => other.name).filter(name => text_search.contains(name, text))

  <label>
    "Team name"
    <combobox.Combobox
      maxlength="40"
      placeholder={scouting.usual_name}
      text={text}
      options={@known}
      on.input={@typed_name = value}
      on.pick={@typed_name = value}
    >
      view row(name) { {name} }
    </combobox.Combobox>
  </label>
}

view Replaced(team_name: Str, names: [Text]) {
  known = teams.named(team_name) else return
  replaced = names.filter_map(name => known.position_of(name)).map(at => known.matches[at].name)

  if not replaced.is_empty() {
    <p id="replaced" class="alert warning" role="status">
      "{known.name} already has {figures.listed(replaced)}, which will be replaced."
    </p>
  }
}

view Format() {
  <div class="format">
    <p>
      "Give one row for each thing that happened, with commas or tabs. They attack from column A to H, and lane 1 is their left. Passes alone will do."
    </p>
    <dl>
      <dt>"A3,B2,14"</dt><dd>"14 completed passes from A3 to B2"</dd>
      <dt>"G3,shot,5"</dt><dd>"5 shots from G3"</dd>
      <dt>"G3,lost,9"</dt><dd>"9 turnovers in G3"</dd>
      <dt>"start,A3,20"</dt><dd>"20 possessions that began in A3"</dd>
    </dl>
  </div>
}
