import test_tabs { css, open_tab }
import ../driver { goals_in_table, paste_counts, text_of, zone }

with test_tabs

test "scouting more matches leaves fewer zones uncertain" {
  tab = open_tab("/")
  tab.type("Matches scouted", "1")
  expect tab.count(css(".zone.uncertain")) > 25
  tab.type("Matches scouted", "20")
  expect tab.count(css(".zone.uncertain")) < 3
}

test "any change of opponent moves every plan, and the table agrees with the board" {
  tab = open_tab("/")
  before = goals_in_table(tab)
  match each("team", "reading", "matches") {
    "team" => tab.type("Opponent", "Atlético Paciente")
    "reading" => tab.click("Never")
    else => tab.type("Matches scouted", "2")
  }

  after = goals_in_table(tab)
  for i, name in ["My plan", "High press", "Low block"] {
    tab.click("Open {name}")
    expect after[i] != before[i] and after[i] == tab.texts(css("#outcome strong"))[0]
  }
}

test "a pasted opponent is the one that the table names and uses, and reads the defense as set" {
  tab = open_tab("/")
  made_up = goals_in_table(tab)
  paste_counts(tab, "A3,D3,40\nD3,G3,40")
  expect text_of(tab, "#plans hgroup p")
    == "Each is up against Pasted opponent, for 100 possessions."
  reading_readily = goals_in_table(tab)
  tab.click("Never")
  after = goals_in_table(tab)
  for i, name in ["My plan", "High press", "Low block"] {
    tab.click("Open {name}")
    expect after[i] != made_up[i] and after[i] != reading_readily[i]
    expect after[i] == tab.texts(css("#outcome strong"))[0]
  }
}

test "an opponent that's chosen in another tab is the one for every plan here too" {
  (here, other) = (open_tab("/"), open_tab("/"))
  before = goals_in_table(here)
  other.type("Opponent", "Atlético Paciente")
  expect goals_in_table(here) == goals_in_table(other) and goals_in_table(here) != before
  expect text_of(here, "#outcome dd") == text_of(other, "#outcome dd")
}

const starts_note = "No starts were given, so a typical team's are assumed."

test "a note says that typical starts are assumed, just when the starts total zero" {
  tab = open_tab("/")
  expect not tab.has_text(css("#evidence"), starts_note)
  for (row, is_assumed) in [("", true), ("start,A3,0", true), ("start,A3,20", false)] {
    paste_counts(tab, "A3,B3,40\nG3,shot,5\nG3,lost,9\n{row}", name: "Home")
    expect tab.has_text(css("#evidence"), starts_note) == is_assumed
  }
}

test "there's a note for each kind of row that a sheet lacks, and for no other" {
  var sheet = "A3,B3,40\n", notes = ""
  for (row, note) in [
    ("G3,shot", "No shots were given, so typical rates are assumed."),
    ("C1,lost", "No turnovers were given, so typical rates are assumed."),
    ("start,H5", starts_note),
  ] {
    count = each(0, 1)
    sheet.add("{row},{count}\n")
    if count == 0 { notes.add(" {note}") }
  }

  tab = open_tab("/")
  paste_counts(tab, sheet)
  expect text_of(tab, "#evidence").ends_with("of their touches.{notes}")
  tab.type("Opponent", "Northgate Athletic")
  expect text_of(tab, "#evidence").ends_with("of their touches.")
}

// A typical team loses the ball in H3 three times in ten.
test "with no turnovers given, a zone that has only shots loses the ball at the typical rate" {
  tab = open_tab("/")
  tab.click("Clear")
  paste_counts(tab, "G3,H3,60\nH3,shot,100")
  expect tab.has_text(css("#evidence"), "No turnovers were given, so typical rates are assumed.")
  tab.focus(zone("H3"))
  expect text_of(tab, "#next-action li") == "Pass 1% | Shot 69% | Turnover 30%"
}
