import test_tabs { BrowserTab, css, open_tab }

with test_tabs

test "scouting more matches leaves fewer zones uncertain" {
  tab = open_tab("/")
  tab.type("Matches scouted", "1")
  expect tab.count(css(".zone.uncertain")) > 25
  tab.type("Matches scouted", "20")
  expect tab.count(css(".zone.uncertain")) < 3
}

// The goals that each plan concedes, as the table has them.
fn goals_in_table(tab: BrowserTab) -> List<Text> {
  tab.texts(css("#plans tbody tr > :nth-child(4)"))
}

test "any change of opponent moves every plan, and the table agrees with the board" {
  tab = open_tab("/")
  before = goals_in_table(tab)
  match each("team", "reading", "matches") {
    "team" => tab.type("Opponent", "Atlético Paciente")
    "reading" => tab.click("Never")
    else => tab.type("Matches scouted", "2")
  }

  after = goals_in_table(tab)
  for i, name in ["My plan", "High press", "Low block"] {
    tab.click("Open {name}")
    expect after[i] != before[i] and after[i] == tab.texts(css("#outcome strong"))[0]
  }
}
