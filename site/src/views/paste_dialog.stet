// The dialog that takes an opponent's counts, pasted or from a file.
import storage
import uploads
import extra/code_view
import widgets/dialog
import widgets/toasts
import ../rules/count_sheet
import ../state/scouting { Pasted }

// A copy of the sheet, for after a reload, if there's room. Each tab has its own.
live draft = storage.slot("draft of counts", "", area: :session, shows_notice: false)

// These outlast the dialog, so that closing it by mistake loses nothing.
var name = scouting.choice.pasted?.name else ""
var sheet = @draft.value

task keep_draft {
  restart on @sheet

  @draft.set(@sheet)
}

// The field's own Undo doesn't cover text that the page writes, so a toast offers it back.
action replace_sheet(text: Text) {
  overlap if running

  earlier = copy @sheet
  @sheet = text
  if earlier.is_blank() or earlier == text { return }
  if await toasts.show_with_button("Replaced what was in the field.", "Put it back") {
    @sheet = earlier
  }
}

pub view PasteDialog(on.close) {
  var problem: Text? = none

  fn fill(text: Str) {
    @problem = none
    replace_sheet(text)
  }

  action read_file(file: File) {
    restart if running

    if await Files.read_text(file) is some(text) {
      fill(text)
    } else {
      @problem = "That file isn't UTF-8 text."
    }
  }

  fn submit() {
    seen = count_sheet.parse(@sheet) catch mistake {
      @problem = mistake.explain()
      return
    }

    scouting.face_pasted(Pasted {
      name: if @name.is_blank() { "Pasted opponent" } else { @name.trim() },
      seen,
    })

    // Otherwise the next team's rows would be pasted after these, and added to them.
    @sheet = ""
    on.close()
  }

  <dialog.Dialog aria-label="Paste an opponent's counts" class="paste" on.close={on.close()}>
    <form on.submit={submit()}>
      <h2>"Paste an opponent's counts"</h2>
      <Format/>
      <label>
        "Team name" <input maxlength="40" placeholder="Pasted opponent" value={edit @name}/>
      </label>
      // The field keeps Tab until Escape is pressed, so that Escape mustn't close the dialog.
      <code_view.CodeField
        aria-label="Counts"
        on.keydown.escape.prevent={}
        autofocus
        placeholder="from,to,count"
        value={edit @sheet}
        on.input={@problem = none}
      />
      <div class="row">
        <uploads.FileButton
          class="small"
          accept=".csv,.tsv,.txt"
          multiple={false}
          on.files={for file in value { read_file(file) }}
        >
          "Open a file"
        </uploads.FileButton>
        <button type="button" class="small" on.click={fill(count_sheet.write(scouting.seen))}>
          "Fill in from {scouting.title}"
        </button>
      </div>
      if @problem is some(message) { <p class="alert danger" role="alert">{message}</p> }
      if scouting.choice.pasted is some(earlier) {
        <small>"These will replace the counts of {earlier.name}."</small>
      }
      <footer>
        <button type="button" on.click={on.close()}>"Cancel"</button>
        <button class="primary">"Use these counts"</button>
      </footer>
    </form>
  </dialog.Dialog>
}

view Format() {
  <div class="format">
    <p>
      "Give one row for each thing that happened, with commas or tabs. They attack from column A to H, and lane 1 is their left. Passes alone will do."
    </p>
    <dl>
      <dt>"A3,B2,14"</dt><dd>"14 completed passes from A3 to B2"</dd>
      <dt>"G3,shot,5"</dt><dd>"5 shots from G3"</dd>
      <dt>"G3,lost,9"</dt><dd>"9 turnovers in G3"</dd>
      <dt>"start,A3,20"</dt><dd>"20 possessions that began in A3"</dd>
    </dl>
  </div>
}
