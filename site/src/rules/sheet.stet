// Whatever has been pasted, which is read as she types so that she can see what it would add.
import ./count_sheet { Mistake }
import ./counts { Counts }
import ./event_sheet { Counted, Events }
import ./frame { Frame }
import ./team { Arrival }

pub type Sheet = counts(Counts) | events(Events) | unread(Mistake)

// A refused sheet has no matches at all, so none of it can be added.
pub type Preview = ready(Counted) | refused(Mistake)

pub fn Sheet.of(text: Str) -> Sheet {
  {
    if event_sheet.parse(text) is some(events) { return :events(events) }
    Sheet.counts(count_sheet.parse(text))
  } catch mistake {
    :unread(mistake)
  }
}

// The teams to pick from. Only events can name any.
pub fn Sheet.teams(self) -> List<Text> {
  if self is :events(events) { events.teams() } else { [] }
}

pub fn Sheet.names_matches(self) -> Bool { self is :events(events) and events.names_matches() }

pub fn Sheet.preview(self, picked_team: Str, frame: Frame) -> Preview {
  match self {
    :counts(seen) => :ready(Counted { matches: [Arrival { name: "", seen }], skipped: 0 })
    :events(events) => Preview.ready(events.count(picked_team, frame)) catch e { :refused(e) }
    :unread(mistake) => :refused(mistake)
  }
}
