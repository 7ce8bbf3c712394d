import test_tabs { BrowserTab, css, open_tab, role }
import ../driver {
  begin_paste, is_in_sight, matches, opponents, paste_counts, previewed, refusal, rows, text_of,
}
import ../rules/fixtures { riverside_events }

with test_tabs

fn paste_events(tab: BrowserTab, sheet: Str, size: Str) {
  tab.click("Paste counts")
  tab.type("Counts", sheet)
  tab.type("Pitch size", size)
}

const both: List<Text> = ["Home 5 actions", "Away 2 actions"]

test "events are previewed, added, replaced after a warning, and refused whole" {
  set_time_limit(2m)
  tab = open_tab("/")
  paste_events(tab, riverside_events, "120 × 80")
  tab.type("Team in the sheet", "Hillcrest")
  expect tab.value("Team name") == "Hillcrest" and previewed(tab) == ["Home 1 0 0"]
  expect text_of(tab, "#match-count") == "1 match"
  tab.type("Team in the sheet", "Riverside")
  expect tab.value("Team name") == "Riverside" and previewed(tab) == ["Home 3 1 1", "Away 1 0 1"]
  expect text_of(tab, "#skipped") == "2 rows were skipped." and text_of(tab, "#replaced") == ""
  tab.click("Use these counts")
  expect text_of(tab, "#evidence").starts_with("7 actions recorded.") and matches(tab) == both

  paste_events(tab, riverside_events, "120 × 80")
  expect text_of(tab, "#replaced") == "Riverside already has Home and Away, which will be replaced."
  tab.click("Use these counts")
  expect text_of(tab, "#evidence").starts_with("7 actions recorded.") and matches(tab) == both

  paste_events(tab, riverside_events, "100 × 100")
  for name in ["Riverside", "Another"] {
    tab.type("Team name", name)
    expect refusal(tab) == "Line 5: end_x and end_y are off a pitch of 100 × 100."
    tab.click("Use these counts")
  }

  tab.type("Pitch size", "120 × 80")
  expect refusal(tab) == ""
  tab.reload()
  expect matches(tab) == both and opponents(tab)[3..] == ["Riverside"]
}

test "the side that y starts at decides the lanes, and a match with no name is Match 1" {
  (side, counts) = each(("Their left", "start,B4,1 B4,H5,1"), ("Their right", "start,B3,1 B3,H1,1"))
  tab = open_tab("/")
  paste_events(tab, "y,x,type,end_y,end_x\n40.8,13.125,pass,68,105", "105 × 68")
  tab.type("y starts at", side)
  expect previewed(tab) == ["Match 1 1 0 0"]
  tab.click("Use these counts")
  expect matches(tab) == ["Match 1 1 action"]
  tab.click("Paste counts")
  tab.click("Fill in from Pasted opponent")
  expect tab.value("Counts") == "from,to,count\n{rows(counts)}\n"
}

test "a name that she has typed outlasts the one that's offered" {
  set_time_limit(2m)
  tab = open_tab("/")
  paste_events(tab, riverside_events, "120 × 80")
  tab.type("Team name", "Hillcrest Town")
  tab.type("Team in the sheet", "Hillcrest")
  tab.click("Use these counts")
  expect text_of(tab, "#opponent h2") == "Hillcrest Town" and matches(tab) == ["Home 1 action"]
}

test "a sheet of 8 matches says so without scrolling, and that hides no field that's in use" {
  (width, height) = each((1440, 900), (1440, 700), (360, 740))
  tab = open_tab("/")
  tab.resize(width, height)
  tab.click("Paste counts")
  rounds = List.filled_by(8, round => "Round {round + 1},Riverside,shot,90,50\n")
  tab.paste("Counts", "match,team,type,x,y,end_x,end_y\n{rounds.join("")}")
  expect text_of(tab, "#match-count") == "8 matches"
  (count, frame) = (tab.bounding_box(css("#match-count")), tab.bounding_box(role(:dialog)))
  expect frame.y < count.y and count.y + count.height <= frame.y + frame.height

  tab.focus("Team in the sheet")
  tab.press("tab")
  field = tab.bounding_box("Team name")
  expect tab.is_focused("Team name")
  expect field.y + field.height <= tab.bounding_box(css("#match-count")).y
}

test "passes that are marked as completed in other words aren't turnovers" {
  set_time_limit(2m)
  passes = ["Completed", "SUCCESSFUL", "NA", "Out", "out", "Unsuccessful"].map(
    outcome => "pass,5,50,90,50,{outcome}\n"
  )
  tab = open_tab("/")
  begin_paste(tab, "type,x,y,end_x,end_y,outcome\n{passes.join("")}shot,90,50")
  expect previewed(tab) == ["Match 1 3 1 3"]
  expect tab.texts(css("#preview .reading")) == [
    "Passes with these outcomes are taken as turnovers: “Out” (2) and “Unsuccessful” (1).",
    "There's no team column, so every row is taken as one team's.",
  ]
}

test "the preview says what it did for want of an outcome column and a team column" {
  set_time_limit(2m)
  sheet =
    rows("team_name,type,x,y,end_x,end_y,pass_outcome A,pass,5,50,90,50,Incomplete B,shot,90,50,,,")
  tab = open_tab("/")
  begin_paste(tab, sheet)
  expect previewed(tab) == ["Match 1 1 1 0"]
  expect tab.texts(css("#preview .reading")) == [
    "There's no outcome column, so every pass is taken as completed.",
    "There's no team column, so every row is taken as one team's.",
  ]

  // With both columns, the turnovers that it names are those of the team that's picked.
  tab.type("Counts", sheet.replace("team_name", "team").replace("pass_outcome", "outcome"))
  expect tab.texts(css("#preview .reading"))
    == ["Passes with these outcomes are taken as turnovers: “Incomplete” (1)."]
  tab.type("Team in the sheet", "B")
  expect previewed(tab) == ["Match 1 0 1 0"] and tab.count(css("#preview .reading")) == 0
}

test "events that don't fit their header are refused in sight, and change nothing" {
  set_time_limit(3m)
  tab = open_tab("/")
  paste_counts(tab, "A3,B2,5", team: "Rovers", name: "Home")
  tab.resize(1366, 650)
  tab.click("Paste counts")
  for (sheet, said) in [
    (
      "type,x,y,end_x,end_y pass,10,5,50,5,90,5,50,5",
      "Line 2 has 9 cells, but the header has 5. Look for decimal commas, or a comma in a name.",
    ),
    (
      "team,type,x,y,end_x,end_y Rovers,pass,5,50,90,50 ,shot,90,50,,",
      "Line 3 has no team, though other rows name one.",
    ),
    ("team,type,x,y,end_x,end_y Rovers,pass,5,50,90,50 Rovers", "Line 3 ends before its type."),
    (
      "match,team,type,x,y,end_x,end_y Home,Rovers,pass,5,50,90,50 Cup,2,Rovers,shot,90,50,,",
      "Line 3 has 8 cells, but the header has 7. Look for decimal commas, or a comma in a name.",
    ),
    (
      "type,x,y,end_x,end_y pass,5,50,90,50 type,y,x,end_y,end_x pass,50,5,50,90",
      "Line 3 is a second header, whose columns differ from the first's or are in another order.",
    ),
  ] {
    tab.press_in("Counts", "ctrl+a")
    tab.paste("Counts", rows(sheet))
    alert = css("dialog [role=alert]")
    expect tab.texts(alert) == [said] and is_in_sight(tab, alert)
    tab.click("Use these counts")
    expect tab.texts(alert) == [said] and is_in_sight(tab, alert)
  }

  tab.reload()
  expect matches(tab) == ["Home 5 actions"] and opponents(tab)[3..] == ["Rovers"]
}

test "other short rows, and a header that's repeated unchanged, are still read" {
  set_time_limit(2m)
  header = "team,type,x,y,end_x,end_y"
  tab = open_tab("/")
  paste_counts(tab, rows("{header} ,whistle Rovers,pass,5,50,90,50 {header} Rovers,shot,90,50"))
  tab.click("Paste counts")
  tab.click("Fill in from Rovers")
  expect tab.value("Counts") == rows("from,to,count start,A3,1 A3,H3,1 H3,shot,1 ")
}

test "a blank match is previewed as Match 1 beside a named one, with the commonest outcome first" {
  set_time_limit(2m)
  passes = ",pass,5,50,90,50,Blocked Cup,pass,5,50,90,50,out ,pass,5,50,90,50,OUT"
  tab = open_tab("/")
  tab.click("Paste counts")
  expect tab.count("Match name") == 1
  tab.paste("Counts", rows("match,type,x,y,end_x,end_y,outcome {passes} ,shot,90,50"))
  expect previewed(tab) == ["Match 1 0 1 2", "Cup 0 0 1"] and tab.count("Match name") == 0
  expect tab.texts(css("#preview .reading"))[0]
    == "Passes with these outcomes are taken as turnovers: “out” (2) and “Blocked” (1)."
}

test "a sheet of counts ignores its header, and has no notes on how it was read" {
  tab = open_tab("/")
  begin_paste(tab, rows("from,to,minute A3,B2,44 G3,shot,45"))
  expect previewed(tab) == ["Match 1 44 45 0"] and text_of(tab, "#skipped, .reading") == ""
}

test "a header that's repeated is a skipped row, unless the sheet names teams" {
  (sheet, skipped) = each(
    ("type,x,y,end_x,end_y shot,90,50 ", "1 row was skipped."),
    ("team,type,x,y,end_x,end_y Rovers,shot,90,50 ", "0 rows were skipped."),
  )
  tab = open_tab("/")
  begin_paste(tab, rows(sheet.repeat(2)))
  expect previewed(tab) == ["Match 1 0 2 0"] and text_of(tab, "#skipped") == skipped
}
