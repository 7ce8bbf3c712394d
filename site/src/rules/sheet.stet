// Whatever has been pasted, which is read as she types so that she can see what it would add.
import ./arrival { Arrival }
import ./count_sheet
import ./counts { Counts }
import ./event_sheet { Counted, Events }
import ./frame { Frame }
import ./mistake { Mistake }

pub type Sheet = counts(Counts) | events(Events) | unread(Mistake)

// A refusal that doesn't show at once waits until the sheet is to be used.
pub data Refusal { reason: Text, shows_at_once: Bool }

// What comes of a sheet, once its team and its pitch are chosen.
pub type Preview = counts(Counts) | events(Counted) | refused(Refusal)

pub fn Sheet.of(text: Str) -> Sheet {
  {
    if event_sheet.parse(text) is some(events) { return :events(events) }
    Sheet.counts(count_sheet.parse(text))
  } catch mistake {
    :unread(mistake)
  }
}

// The teams to pick from. Only events can name any.
pub fn Sheet.teams(self) -> List<Text> {
  if self is :events(events) { events.teams() } else { [] }
}

pub fn Sheet.names_matches(self) -> Bool { self is :events(events) and events.names_matches() }

pub fn Sheet.preview(self, picked_team: Str, frame: Frame) -> Preview {
  match self {
    :counts(seen) => :counts(seen)
    :events(events) => Preview.events(events.count(picked_team, frame)) catch e { @refuse(e) }
    :unread(mistake) => @refuse(mistake)
  }
}

// Half-typed text isn't a mistake yet. Events that were read and can't be counted are, and so is a
// row that doesn't fit their header.
fn Sheet.refuse(self, mistake: Mistake) -> Preview {
  is_misfit = mistake is :extra_cells(_, _, _) | :no_type(_) | :no_team(_) | :other_header(_)
  :refused(Refusal { reason: mistake.explain(), shows_at_once: self is :events(_) or is_misfit })
}

// The name is blank unless it's for a sheet that names no matches, which has just one. A refused
// sheet has no matches at all, so none of it can be added.
pub fn Preview.arrivals(self, name: Str) -> List<Arrival> {
  match self {
    :counts(seen) => [Arrival { name, seen }]
    :events(counted) if name.is_empty() => counted.matches
    :events(counted) => counted.matches.map(one => Arrival { ..one, name })
    :refused(_) => []
  }
}
