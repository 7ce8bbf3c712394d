// Steps and questions that the page's tests share.
import test_tabs { BrowserTab, TabStorageArea, css, open_blank_tab, open_tab, role, wait }
import ./rules/pitch

pub fn zone(name: Str) -> Text { css("#zone-{name}") }

pub fn open_cleared() -> BrowserTab {
  tab = open_tab("/")
  tab.click("Clear")
  tab
}

// Opens the page in a browser that already has this text saved.
pub fn open_with(key: Str, saved: Str, area: TabStorageArea = :local) -> BrowserTab {
  tab = open_blank_tab()
  tab.store(area, key, saved)
  tab.visit("/")
  tab
}

pub fn saved_playbook(tab: BrowserTab) -> Text {
  tab.stored(:local, "playbook") else panic("the playbook wasn't saved")
}

pub const map_titles: List<Text> = ["Danger", "Prevented", "Ball wins", "Open space"]

// Picks a brush, and clicks each zone in a list such as "B2 B2 C3".
pub fn paint(tab: BrowserTab, brush: Str, names: Str) {
  tab.click(brush)
  for name in names.words() { tab.click(zone(name)) }
}

// Reads a tactic's marks off the pitch, in the form that `paint` takes.
pub fn painted(tab: BrowserTab, tactic: Str) -> Text {
  names = pitch.zones.map(pitch.name).sorted()
  names
    .flat_map(name => List.filled(tab.count(css("#zone-{name} [data-tactic={tactic}] svg")), name))
    .join(" ")
}

pub fn text_of(tab: BrowserTab, selector: Str) -> Text { tab.texts(css(selector)).join(" | ") }

// The goals conceded, as in "1.23 → 1.02".
pub fn goals(tab: BrowserTab) -> Text { tab.texts(css("#outcome dd"))[0] }

// The route's stops, without the marks of uncertain zones.
pub fn route_stops(tab: BrowserTab) -> Text { text_of(tab, "#route-stops").replace("?", "") }

// These read the comparison's columns.
pub fn plan_names(tab: BrowserTab) -> List<Text> { tab.texts(css(".open-plan")) }
pub fn efforts(tab: BrowserTab) -> List<Text> { plans_column(tab, 2) }
pub fn compared(tab: BrowserTab) -> Text { plans_column(tab, 3).join(" | ") }
pub fn goals_in_table(tab: BrowserTab) -> List<Text> { plans_column(tab, 4) }

fn plans_column(tab: BrowserTab, place: Int) -> List<Text> {
  tab.texts(css("#plans tbody tr > :nth-child({place})"))
}

// Leaves the dialog open, with the sheet in its field.
pub fn begin_paste(tab: BrowserTab, sheet: Str) {
  tab.click("Paste counts")
  tab.paste("Counts", sheet)
}

pub fn begin_events(tab: BrowserTab, sheet: Str, size: Str) {
  tab.click("Paste counts")
  tab.type("Counts", sheet)
  tab.type("Pitch size", size)
}

// The dialog has to be open.
pub fn open_file(tab: BrowserTab, contents: [u8]) {
  tab.add_file("sheet.csv", "text/csv", contents)
  tab.type(css("input[type=file]"), "sheet.csv")
}

pub fn previewed(tab: BrowserTab) -> List<Text> { tab.texts(css("#preview tbody tr:has(td + td)")) }
pub fn refusal(tab: BrowserTab) -> Text { text_of(tab, "dialog [role=alert]") }

pub fn paste_counts(tab: BrowserTab, sheet: Str, team: Str? = none, name: Str? = none) {
  begin_paste(tab, sheet)
  if team is some(typed) { tab.type("Team name", typed) }
  if name is some(typed) { tab.type("Match name", typed) }
  tab.click("Use these counts")
}

// The top and bottom of what shows of something in a dialog, measured from its own top. Whatever
// may lie over a dialog hides all that's below its top edge.
pub fn part_in_sight(tab: BrowserTab, target: Str) -> (F64, F64) {
  (box, frame) = (tab.bounding_box(target), tab.bounding_box(role(:dialog)))
  var bottom = min(box.y + box.height, frame.y + frame.height)
  covers = css(".toast, .floating-panel, #match-count")
  if tab.is_visible(covers) {
    for cover in tab.bounding_boxes(covers) {
      if cover.overlaps(box) { bottom = min(bottom, cover.y) }
    }
  }

  (max(frame.y - box.y, 0.0), bottom - box.y)
}

pub fn is_in_sight(tab: BrowserTab, target: Str) -> Bool {
  (top, bottom) = part_in_sight(tab, target)
  top == 0.0 and bottom > tab.bounding_box(target).height - 0.5
}

pub fn opponents(tab: BrowserTab) -> List<Text> {
  tab.texts(css("select[aria-label=Opponent] option"))
}

// Counts from rows that have spaces between them.
pub fn rows(words: Str) -> Text { words.replace(" ", "\n") }

pub const eastfield_home = rows("A1,B1,14 A1,H3,1 A1,lost,1 H3,shot,10 H3,lost,10")
pub const eastfield_away = rows("A1,B1,14 A1,H3,1 A1,lost,2 H3,shot,10 H3,lost,10")

pub fn add_eastfield(tab: BrowserTab) {
  paste_counts(tab, eastfield_home, team: "Eastfield", name: "Home")
  paste_counts(tab, eastfield_away, team: " eastfield", name: "Away")
}

// Each match of the team on the board, as in "Home 36 actions ×2", with brackets if it isn't
// ticked. A weight of ×1 is left off.
pub fn matches(tab: BrowserTab) -> List<Text> {
  ticked = tab.texts(css("#matches li:has(input:checked)"))
  tab.texts(css("#matches li"))
    .map(row => if ticked.has(row) { row } else { "({row})" })
    .map(row => row.replace(" ×1", ""))
}

pub const left_match =
  rows("start,A3,40 A3,C1,36 A3,lost,4 C1,F1,30 C1,lost,6 F1,H3,20 F1,lost,10 H3,shot,12 H3,lost,8")

pub const right_match = left_match.replace("C1", "C5").replace("F1", "F5")

pub const mixed_match = rows(
  "start,A3,20 A3,C1,12 A3,C5,6 A3,lost,2 C1,F1,10 C1,lost,2 C5,F5,5 C5,lost,1 F1,H3,6 F1,lost,4 F5,H3,3 F5,lost,2 H3,shot,5 H3,lost,4"
)

pub fn add_three_matches(tab: BrowserTab) {
  for (name, sheet) in [("One", left_match), ("Two", right_match), ("Three", mixed_match)] {
    paste_counts(tab, sheet, team: "Rovers", name: name)
  }
}

pub fn tick(tab: BrowserTab, name: Str) { tab.click(role(:checkbox, name)) }

pub fn rename(tab: BrowserTab, button: Str, name: Str) {
  tab.click("Rename {button}")
  tab.type("New name", name)
  tab.click("Rename")
}

// Each row once it's worked out, with a star after each figure that's marked.
pub fn grid(tab: BrowserTab) -> List<Text> {
  wait(1s)
  expect tab.count(css("#by-match .best")) == tab.count(css("#by-match .best + .sr-only"))
  tab.texts(css("#by-match tbody tr:has(.share)"))
    .map(row => row.replace(" best", "*").replace(" uncertain zones", ""))
}

pub fn tallies(tab: BrowserTab) -> Text { text_of(tab, "#by-match th:has(.tally)") }

pub fn open_with_left_and_right() -> BrowserTab {
  tab = open_cleared()
  for name in ["High press", "Low block"] {
    tab.click("Delete {name}")
    wait(1s)
  }

  tab.type("Plan name", "Left")
  paint(tab, "Press", "C1 C1 C1")
  tab.click("New plan")
  tab.type("Plan name", "Right")
  paint(tab, "Press", "C5 C5 C5")
  add_three_matches(tab)
  tab
}
