// The opponent that every plan is up against, which is saved in the browser.
import json { Json }
import storage
import widgets/toasts
import ../rules/counts { Counts }
import ../rules/made_up { Matches, Team }
import ../rules/opponent { Opponent, Reading }

pub data Pasted { name: Text, seen: Counts } where seen.fit_a_match()

// Pasted counts are kept while a made-up team is on the board, so that they can be chosen again.
pub data Choice {
  made_up_team: Team = :wingers,
  matches: Matches = 6,
  reading: Reading = :sharp,
  pasted: Pasted? = none,
  faces_pasted: Bool = false,
}

Choice is Json

live saved = storage.slot("opponent", Choice {})

pub live choice = @saved.value

// The pasted opponent, if that's the one on the board.
pub live pasted: Pasted? = if @choice.faces_pasted { @choice.pasted } else { none }

pub live title: Text = @pasted?.name else @choice.made_up_team.title
pub live seen = @pasted?.seen else made_up.scout(@choice.made_up_team, @choice.matches)
pub live team = Opponent(@seen, @choice.reading)

task report_damage {
  run while @saved.is_unreadable

  notice = "The saved opponent couldn't be read, so you're up against {@title}."
  toasts.show(notice, kind: :warning, duration: 0s)
}

// With none, it's the pasted opponent that's faced.
pub fn face(made_up_team: Team?) {
  @saved.change(it => {
    it.faces_pasted = made_up_team is none
    it.made_up_team = made_up_team else it.made_up_team
  })
}

pub fn face_pasted(given: Pasted) {
  @saved.change(it => (it.pasted, it.faces_pasted) = (given, true))
}

pub fn set_matches(matches: Matches) { @saved.change(it => it.matches = matches) }
pub fn set_reading(reading: Reading) { @saved.change(it => it.reading = reading) }
