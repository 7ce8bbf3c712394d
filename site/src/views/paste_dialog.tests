import test_tabs { BrowserTab, css, open_tab, role }
import ../driver {
  begin_events, begin_paste, is_in_sight, matches, open_file, opponents, paste_counts, refusal,
  rows, text_of,
}
import ../rules/fixtures { riverside_events }

with test_tabs

test "pasted counts become the opponent, outlast a reload, and can be chosen again" {
  tab = open_tab("/")
  tab.click("Paste counts")
  tab.type("Team name", " Rovers ")
  tab.paste("Counts", "A3,B2,30\nB2,C2,29")
  tab.click("Use these counts")
  tab.reload()
  expect text_of(tab, "#opponent h2") == "Rovers"
  tab.type("Opponent", "Northgate Athletic")
  expect text_of(tab, "#opponent h2") == "Northgate Athletic"
  tab.type("Opponent", "Rovers")
  expect text_of(tab, "#evidence").starts_with("59 actions recorded. 39 zones are uncertain")
}

test "a mistake is explained, changes nothing, and is still there to mend after Escape" {
  tab = open_tab("/")
  paste_counts(tab, "A3,B2,30\nB2,Z9,4")
  expect tab.texts(role(:alert)).has("Line 2: “Z9” isn't a zone from A1 to H5, “shot” or “lost”.")
  tab.press("escape")
  expect text_of(tab, "#opponent h2") == "Harbor Wanderers"
  tab.click("Paste counts")
  expect tab.value("Counts") == "A3,B2,30\nB2,Z9,4"
}

test "a made-up team's own counts give the same figures when they're pasted" {
  tab = open_tab("/")
  before = text_of(tab, "#outcome, .figure")
  tab.click("Paste counts")
  tab.click("Fill in from Harbor Wanderers")
  tab.click("Use these counts")
  expect text_of(tab, "#opponent h2") == "Pasted opponent"
  expect text_of(tab, "#outcome, .figure") == before
}

test "counts can come from a file" {
  tab = open_tab("/")
  tab.click("Paste counts")
  open_file(tab, "A3,B2,30")
  expect tab.value("Counts") == "A3,B2,30"
}

test "Escape and then Tab leave the counts, with the dialog still open" {
  tab = open_tab("/")
  begin_paste(tab, "A3,B2")
  for key in ["escape", "tab"] { tab.press(key) }
  expect tab.is_focused("Open a file") and tab.value("Counts") == "A3,B2"
}

test "counts with a match's name replace that match, after a warning, and don't add to them" {
  tab = open_tab("/")
  paste_counts(tab, "A3,B2,30")
  tab.click("Paste counts")
  tab.type("Counts", "A3,B2,7")
  expect tab.count(css("#replaced")) == 0
  tab.type("Match name", " match 1")
  expect text_of(tab, "#replaced") == "Pasted opponent already has Match 1, which will be replaced."
  tab.click("Use these counts")
  expect text_of(tab, "#evidence").starts_with("7 actions recorded. 40 zones are uncertain")
}

test "a file that isn't text is refused" {
  tab = open_tab("/")
  tab.click("Paste counts")
  open_file(tab, [0xff, 0xfe, 0x41, 0x00])
  expect tab.is_visible("That file isn't UTF-8 text.") and tab.value("Counts") == ""
}

test "a second team's sheet isn't pasted onto the end of the first's" {
  tab = open_tab("/")
  paste_counts(tab, "from,to,count\nA3,B2,30\n")
  paste_counts(tab, "from,to,count\nC3,D2,7\n", team: "Rovers")
  expect text_of(tab, "#evidence").starts_with("7 actions recorded.")
}

fn enter_counts(tab: BrowserTab, way: Str) {
  tab.click("Paste counts")
  match way {
    "paste" => tab.paste("Counts", "A3,B2,30\n")
    "file" => open_file(tab, "A3,B2,30\n")
    else => tab.click("Fill in from Harbor Wanderers")
  }
}

test "counts that have been used are gone from the field, however they got there" {
  tab = open_tab("/")
  enter_counts(tab, each("paste", "file", "fill in"))
  tab.click("Use these counts")
  if each(false, true) { tab.reload() }
  tab.click("Paste counts")
  expect tab.value("Counts") == ""
}

test "counts that were typed come back after Fill in" {
  tab = open_tab("/")
  tab.click("Paste counts")
  tab.type("Counts", "C3,D2,7")
  tab.click("Fill in from Harbor Wanderers")
  expect tab.value("Counts").starts_with("from,to,count")
  expect tab.is_visible("Put it back")
  tab.click("Put it back")
  expect tab.value("Counts") == "C3,D2,7"
}

test "counts that haven't been used yet can be had back, whatever is done next" {
  set_time_limit(2m)
  tab = open_tab("/")
  tab.click("Paste counts")
  tab.type("Counts", "C3,D2,7")
  match each("reload", "file", "fill in", "fill in twice", "cancel", "other tab") {
    "reload" => tab.reload()
    "file" => open_file(tab, "A3,B2,30")
    "fill in" => tab.click("Fill in from Harbor Wanderers")
    "fill in twice" => tab.double_click("Fill in from Harbor Wanderers")
    "cancel" => tab.click("Cancel")
    else => paste_counts(open_tab("/"), "A3,B2,30")
  }

  if tab.count(role(:dialog)) == 0 { tab.click("Paste counts") }
  if tab.is_visible("Put it back") { tab.click("Put it back") }
  expect tab.value("Counts") == "C3,D2,7"
}

test "events that can't be counted are refused at once, and text that may be half typed at a press" {
  set_time_limit(2m)
  no_actions = "There are no passes, shots or turnovers here yet."
  tab = open_tab("/")
  tab.click("Paste counts")
  for (sheet, is_at_once, said) in [
    ("type,x,y,end_x,end_y shot,90", true, "Line 2: x and y should both be numbers."),
    ("type,x,y,end_x shot,90,50", false, "Line 1: a sheet of events needs a column called end_y."),
    ("A3,Z9", false, "Line 1: “Z9” isn't a zone from A1 to H5, “shot” or “lost”."),
    ("type,x,y,end_x,end_y", true, no_actions),
    ("from,to,count", false, no_actions),
    (
      "type,x,y,end_x,end_y \"shot",
      false,
      "Line 2 can't be read. Look for a stray quotation mark.",
    ),
  ] {
    tab.press_in("Counts", "ctrl+a")
    tab.paste("Counts", rows(sheet))
    expect refusal(tab) == if is_at_once { said } else { "" }
    tab.click("Use these counts")
    expect refusal(tab) == said
  }
}

fn choices(tab: BrowserTab) -> List<Text> {
  ["Pitch size", "y starts at", "Match name"].map(field => tab.value(field))
}

test "the pitch and the side outlast Cancel and a use, and the match's name only Cancel" {
  set_time_limit(2m)
  events = rows("type,x,y,end_x,end_y shot,90,10")
  tab = open_tab("/")
  begin_paste(tab, events)
  tab.type("Pitch size", "120 × 80")
  tab.type("y starts at", "Their right")
  tab.type("Match name", "Cup")
  tab.click("Cancel")
  tab.click("Paste counts")
  expect choices(tab) == ["yards", "right", "Cup"]
  tab.click("Use these counts")
  begin_paste(tab, events)
  expect choices(tab) == ["yards", "right", ""]
  tab.click("Fill in from Pasted opponent")
  expect tab.value("Counts") == rows("from,to,count start,G5,1 G5,shot,1 ")
}

test "a name that she has typed outlasts the one that's offered" {
  set_time_limit(2m)
  tab = open_tab("/")
  begin_events(tab, riverside_events, "120 × 80")
  tab.type("Team name", "Hillcrest Town")
  tab.type("Team in the sheet", "Hillcrest")
  tab.click("Use these counts")
  expect text_of(tab, "#opponent h2") == "Hillcrest Town" and matches(tab) == ["Home 1 action"]
}

test "events that are off the pitch are refused whole, and replace nothing" {
  set_time_limit(2m)
  tab = open_tab("/")
  begin_events(tab, riverside_events, "120 × 80")
  tab.click("Use these counts")

  begin_events(tab, riverside_events, "100 × 100")
  for name in ["Riverside", "Another"] {
    tab.type("Team name", name)
    expect refusal(tab) == "Line 5: end_x and end_y are off a pitch of 100 × 100."
    tab.click("Use these counts")
  }

  tab.type("Pitch size", "120 × 80")
  expect refusal(tab) == ""
  tab.reload()
  expect matches(tab) == ["Home 5 actions", "Away 2 actions"]
    and opponents(tab)[3..] == ["Riverside"]
}

test "events that don't fit their header are refused in sight, and change nothing" {
  set_time_limit(3m)
  tab = open_tab("/")
  paste_counts(tab, "A3,B2,5", team: "Rovers", name: "Home")
  tab.resize(1366, 650)
  tab.click("Paste counts")
  for (sheet, said) in [
    (
      "type,x,y,end_x,end_y pass,10,5,50,5,90,5,50,5",
      "Line 2 has 9 cells, but the header has 5. Look for decimal commas, or a comma in a name.",
    ),
    (
      "team,type,x,y,end_x,end_y Rovers,pass,5,50,90,50 ,shot,90,50,,",
      "Line 3 has no team, though other rows name one.",
    ),
    ("team,type,x,y,end_x,end_y Rovers,pass,5,50,90,50 Rovers", "Line 3 ends before its type."),
    (
      "match,team,type,x,y,end_x,end_y Home,Rovers,pass,5,50,90,50 Cup,2,Rovers,shot,90,50,,",
      "Line 3 has 8 cells, but the header has 7. Look for decimal commas, or a comma in a name.",
    ),
    (
      "type,x,y,end_x,end_y pass,5,50,90,50 type,y,x,end_y,end_x pass,50,5,50,90",
      "Line 3 is a second header, whose columns differ from the first's or are in another order.",
    ),
  ] {
    tab.press_in("Counts", "ctrl+a")
    tab.paste("Counts", rows(sheet))
    alert = css("dialog [role=alert]")
    expect tab.texts(alert) == [said] and is_in_sight(tab, alert)
    tab.click("Use these counts")
    expect tab.texts(alert) == [said] and is_in_sight(tab, alert)
  }

  tab.reload()
  expect matches(tab) == ["Home 5 actions"] and opponents(tab)[3..] == ["Rovers"]
}

test "other short rows, and a header that's repeated unchanged, are still read" {
  set_time_limit(2m)
  header = "team,type,x,y,end_x,end_y"
  tab = open_tab("/")
  paste_counts(tab, rows("{header} ,whistle Rovers,pass,5,50,90,50 {header} Rovers,shot,90,50"))
  tab.click("Paste counts")
  tab.click("Fill in from Rovers")
  expect tab.value("Counts") == rows("from,to,count start,A3,1 A3,H3,1 H3,shot,1 ")
}
