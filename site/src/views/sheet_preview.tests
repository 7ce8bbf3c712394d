import test_tabs { css, open_tab, role }
import ../driver { begin_events, begin_paste, matches, previewed, rows, text_of }
import ../rules/fixtures { riverside_events }

with test_tabs

const both: List<Text> = ["Home 5 actions", "Away 2 actions"]

test "events are previewed, added, and replaced after a warning" {
  set_time_limit(2m)
  tab = open_tab("/")
  begin_events(tab, riverside_events, "120 × 80")
  tab.type("Team in the sheet", "Hillcrest")
  expect tab.value("Team name") == "Hillcrest" and previewed(tab) == ["Home 1 0 0"]
  expect text_of(tab, "#match-count") == "1 match"
  tab.type("Team in the sheet", "Riverside")
  expect tab.value("Team name") == "Riverside" and previewed(tab) == ["Home 3 1 1", "Away 1 0 1"]
  expect text_of(tab, "#skipped") == "2 rows were skipped." and text_of(tab, "#replaced") == ""
  tab.click("Use these counts")
  expect text_of(tab, "#evidence").starts_with("7 actions recorded.") and matches(tab) == both

  begin_events(tab, riverside_events, "120 × 80")
  expect text_of(tab, "#replaced") == "Riverside already has Home and Away, which will be replaced."
  tab.click("Use these counts")
  expect text_of(tab, "#evidence").starts_with("7 actions recorded.") and matches(tab) == both
  expect tab.count(role(:dialog)) == 0
  tab.reload()
  expect matches(tab) == both
}

test "the side that y starts at decides the lanes, and a match with no name is Match 1" {
  (side, counts) = each(("Their left", "start,B4,1 B4,H5,1"), ("Their right", "start,B3,1 B3,H1,1"))
  tab = open_tab("/")
  begin_events(tab, "y,x,type,end_y,end_x\n40.8,13.125,pass,68,105", "105 × 68")
  tab.type("y starts at", side)
  expect previewed(tab) == ["Match 1 1 0 0"]
  tab.click("Use these counts")
  expect matches(tab) == ["Match 1 1 action"]
  tab.click("Paste counts")
  tab.click("Fill in from Pasted opponent")
  expect tab.value("Counts") == "from,to,count\n{rows(counts)}\n"
}

test "a sheet of 8 matches says so without scrolling, and that hides no field that's in use" {
  (width, height) = each((1440, 900), (1440, 700), (360, 740))
  tab = open_tab("/")
  tab.resize(width, height)
  tab.click("Paste counts")
  rounds = List.filled_by(8, round => "Round {round + 1},Riverside,shot,90,50\n")
  tab.paste("Counts", "match,team,type,x,y,end_x,end_y\n{rounds.join("")}")
  expect text_of(tab, "#match-count") == "8 matches"
  (count, frame) = (tab.bounding_box(css("#match-count")), tab.bounding_box(role(:dialog)))
  expect frame.y < count.y and count.y + count.height <= frame.y + frame.height

  tab.focus("Team in the sheet")
  tab.press("tab")
  field = tab.bounding_box("Team name")
  expect tab.is_focused("Team name")
  expect field.y + field.height <= tab.bounding_box(css("#match-count")).y
}

test "passes that are marked as completed in other words aren't turnovers" {
  set_time_limit(2m)
  passes = ["Completed", "SUCCESSFUL", "NA", "Out", "out", "Unsuccessful"].map(
    outcome => "pass,5,50,90,50,{outcome}\n"
  )
  tab = open_tab("/")
  begin_paste(tab, "type,x,y,end_x,end_y,outcome\n{passes.join("")}shot,90,50")
  expect previewed(tab) == ["Match 1 3 1 3"]
  expect tab.texts(css("#preview .reading")) == [
    "Passes with these outcomes are taken as turnovers: “Out” (2) and “Unsuccessful” (1).",
    "There's no team column, so every row is taken as one team's.",
  ]
}

test "the preview says what it did for want of an outcome column and a team column" {
  set_time_limit(2m)
  sheet =
    rows("team_name,type,x,y,end_x,end_y,pass_outcome A,pass,5,50,90,50,Incomplete B,shot,90,50,,,")
  tab = open_tab("/")
  begin_paste(tab, sheet)
  expect previewed(tab) == ["Match 1 1 1 0"]
  expect tab.texts(css("#preview .reading")) == [
    "There's no outcome column, so every pass is taken as completed.",
    "There's no team column, so every row is taken as one team's.",
  ]

  // With both columns, the turnovers that it names are those of the team that's picked.
  tab.type("Counts", sheet.replace("team_name", "team").replace("pass_outcome", "outcome"))
  expect tab.texts(css("#preview .reading"))
    == ["Passes with these outcomes are taken as turnovers: “Incomplete” (1)."]
  tab.type("Team in the sheet", "B")
  expect previewed(tab) == ["Match 1 0 1 0"] and tab.count(css("#preview .reading")) == 0
}

test "a blank match is previewed as Match 1 beside a named one, with the commonest outcome first" {
  set_time_limit(2m)
  passes = ",pass,5,50,90,50,Blocked Cup,pass,5,50,90,50,out ,pass,5,50,90,50,OUT"
  tab = open_tab("/")
  tab.click("Paste counts")
  expect tab.count("Match name") == 1
  tab.paste("Counts", rows("match,type,x,y,end_x,end_y,outcome {passes} ,shot,90,50"))
  expect previewed(tab) == ["Match 1 0 1 2", "Cup 0 0 1"] and tab.count("Match name") == 0
  expect tab.texts(css("#preview .reading"))[0]
    == "Passes with these outcomes are taken as turnovers: “out” (2) and “Blocked” (1)."
}

test "a sheet of counts ignores its header, and has no notes on how it was read" {
  tab = open_tab("/")
  begin_paste(tab, rows("from,to,minute A3,B2,44 G3,shot,45"))
  expect previewed(tab) == ["Match 1 44 45 0"] and text_of(tab, "#skipped, .reading") == ""
}

test "a header that's repeated is a skipped row, unless the sheet names teams" {
  (sheet, skipped) = each(
    ("type,x,y,end_x,end_y shot,90,50 ", "1 row was skipped."),
    ("team,type,x,y,end_x,end_y Rovers,shot,90,50 ", "0 rows were skipped."),
  )
  tab = open_tab("/")
  begin_paste(tab, rows(sheet.repeat(2)))
  expect previewed(tab) == ["Match 1 0 2 0"] and text_of(tab, "#skipped") == skipped
}
