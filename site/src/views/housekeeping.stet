// Renaming and deleting one of her teams, or one of its matches.
import icons { Icon }
import widgets/dialog
import ../state/scouting
import ../state/teams

// It goes by names, since another tab may change the board while a dialog is open.
data Subject { team_name: Text, match_name: Text? }

fn Subject.name(self) -> Text { @match_name else @team_name }

fn Subject.label(self) -> Text {
  "{if @match_name is none { "team" } else { "match" }} {@name()}"
}

var renaming: Subject? = none

// Without a match's name, these are for the team.
pub view RenameAndDelete(team_name: Str, match_name: Text? = none) {
  live subject = Subject { team_name, match_name }

  <button class="ghost icon" aria-label="Rename {@subject.label()}" on.click={@renaming = @subject}>
    <Icon name={icons.pencil}/>
  </button>
  <button class="ghost icon" aria-label="Delete {@subject.label()}" on.click={delete(@subject)}>
    <Icon name={icons.trash_2}/>
  </button>
}

action delete(subject: Subject) {
  skip if running

  size = teams.named(subject.team_name)?.matches.size else return
  detail = if subject.match_name is none {
    "Its {size.with_noun("match", "matches")} will go too. "
  } else if size == 1 {
    "It's the last match, so {subject.team_name} will go too. "
  } else {
    ""
  }

  is_sure = await dialog.confirm(
    "Delete {subject.name()}?",
    detail: "{detail}This can't be undone.",
    accept: "Delete",
    is_destructive: true,
  )
  if not is_sure { return }
  match subject.match_name {
    some(name) => scouting.remove_match(subject.team_name, name)
    none => scouting.remove_team(subject.team_name)
  }
}

pub view RenameDialog() {
  if @renaming is some(subject) { <RenameForm subject={subject}/> }
}

view RenameForm(subject: Subject) {
  var typed = subject.name()
  var is_refused = false

  fn submit() {
    @is_refused = not match subject.match_name {
      some(name) => teams.rename_match(subject.team_name, name, @typed)
      none => scouting.rename_team(subject.team_name, @typed)
    }

    if not @is_refused { @renaming = none }
  }

  <dialog.Dialog aria-label="Rename {subject.label()}" on.close={@renaming = none}>
    <form on.submit={submit()}>
      <h2>"Rename {subject.name()}"</h2>
      <label>
        "New name" <input autofocus value={edit @typed} on.input={@is_refused = false}/>
      </label>
      if @is_refused {
        <p class="alert danger" role="alert">"That name is in use."</p>
      }
      <footer>
        <button type="button" on.click={@renaming = none}>"Cancel"</button>
        <button class="primary">"Rename"</button>
      </footer>
    </form>
  </dialog.Dialog>
}
