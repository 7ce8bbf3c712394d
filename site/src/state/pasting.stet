// The sheet that's being pasted, what has been chosen for it, and adding its matches to a team.
import storage
import extra/code_view
import widgets/toasts
import ../rules/count_sheet
import ../rules/draft { Draft }
import ../rules/frame { Frame, Scale, Side }
import ../rules/names
import ../rules/sheet { Sheet }
import ../rules/warnings
import ./choice
import ./scouting
import ./teams

// A copy of the draft, for after a reload, if there's room. Each tab has its own.
live saved = storage.slot(
  "draft of counts",
  Draft {},
  from_text: draft.from_saved,
  area: :session,
  shows_notice: false,
)

// These outlast the dialog, so that closing it by mistake loses nothing.
pub var draft = @saved.value
pub var frame = Frame {}
pub var match_name = ""
var typed_name: Text? = none
var last_picked = ""

task keep_draft {
  restart on @draft

  @saved.set(@draft)
}

pub fn set_scale(scale: Scale) { @frame.scale = scale }
pub fn set_side(side: Side) { @frame.side = side }
pub fn type_match_name(typed: Str) { @match_name = typed }
pub fn type_team_name(typed: Str) { @typed_name = Text(typed) }
pub fn pick_team(name: Str) { @last_picked = name }

// A CodeField has to be tied to a var, and only that var's own file can tie it.
pub view DraftField(...code_view.CodeField) {<code_view.CodeField value={edit @draft.text} .../>}

// The field's own Undo doesn't cover text that the page writes, so a toast offers it back.
action replace_draft(later: Draft) {
  overlap if running

  earlier = copy @draft
  @draft = later
  if earlier.text.is_blank() or earlier.text == later.text { return }
  if await toasts.show_with_button("Replaced what was in the field.", "Put it back") {
    @draft = earlier
  }
}

// All that's made of the draft. A season is large, so this lasts only while the dialog is open.
pub helper form() {
  // Why the latest press or file was refused, until something is changed.
  var last_refusal: Text? = none

  pub live sheet = Sheet.of(@draft.text)
  pub live sheet_teams = @sheet.teams()

  pub live picked_team: Text? = if @sheet_teams.has(@last_picked) {
    @last_picked
  } else {
    @sheet_teams.first()
  }

  pub live names_matches = @sheet.names_matches()
  pub live preview = @sheet.preview(@picked_team else "", @frame)
  pub live arrivals = @preview.arrivals(if @names_matches { "" } else { @match_name })

  // What the field for the team's name shows, which may be blank, and the team that this means.
  pub live team_field: Text = @typed_name else suggested_name() else scouting.own_team?.name else ""
  pub live team_name = names.for_team(@team_field)

  pub live warning = warnings.of_replacing(teams.named(@team_name), @arrivals)

  pub live refusal: Text? = match @preview {
    :refused(refusal) if refusal.shows_at_once => @last_refusal else refusal.reason
    else => @last_refusal
  }

  // Counts that came from her team would be counted twice if they were added to it.
  fn suggested_name() -> Text? {
    if @sheet is :events(_) { return @picked_team }
    draft.name_for_copy(try @draft.copy_of, teams.all)
  }

  task forget_refusal {
    restart on @draft, @frame, @picked_team, @team_name

    @last_refusal = none
  }

  // An emptied field is still a copy until the dialog is opened again, since she may paste it back.
  task forget_source {
    if @draft.text.is_blank() { @draft.copy_of = none }
  }

  pub fn fill(text: Str, copy_of: Text? = none) {
    @last_refusal = none
    replace_draft(Draft { text, copy_of })
  }

  pub fn fill_from_board() {
    fill(count_sheet.write(scouting.seen), copy_of: scouting.own_team?.name)
  }

  pub fn refuse_file() { @last_refusal = "That file isn't UTF-8 text." }

  // Returns false, and says why in `refusal`, if the matches can't be added.
  pub fn check() -> Bool {
    if @preview is :refused(refusal) {
      @last_refusal = refusal.reason
    } else if scouting.is_made_up(@team_name) {
      @last_refusal = "{@team_name} is a made-up team. Give yours another name."
    } else {
      return true
    }

    false
  }

  pub fn add_matches() {
    // The name that's suggested for a copy changes as soon as it's in use.
    name = copy @team_name
    teams.add(name, @arrivals)
    choice.face(:own(name))

    // Otherwise the next match's rows would be pasted after these, and would replace this one.
    (@draft, @typed_name, @match_name) = (Draft {}, none, "")
  }
}
