// "Fill in from" one of her own teams mustn't count that team twice.
import test_tabs { BrowserTab, css, open_tab, wait }
import ./driver { eastfield_home, matches, opponents, paste_counts, text_of }

with test_tabs

fn fill_in_from_eastfield() -> BrowserTab {
  tab = open_tab("/")
  paste_counts(tab, eastfield_home, team: "Eastfield", name: "Home")
  tab.click("Paste counts")
  tab.click("Fill in from Eastfield")
  tab
}

test "filled-in counts make a team of their own, unless she types the team's name" {
  set_time_limit(3m)
  tab = fill_in_from_eastfield()
  tab.reload()
  tab.click("Paste counts")
  tab.click("Use these counts")
  expect text_of(tab, "#opponent h2") == "Eastfield copy" and matches(tab) == ["Match 1 36 actions"]
  tab.type("Opponent", "Eastfield")
  expect matches(tab) == ["Home 36 actions"]
  expect tab.count(css("#zone-A1.uncertain, #zone-H3.uncertain")) == 2

  tab.click("Paste counts")
  tab.click("Fill in from Eastfield")
  tab.type("Counts", tab.value("Counts").replace("A1,lost,1", "A1,lost,3"))
  expect tab.value("Team name") == "Eastfield copy 2"
  tab.type("Team name", "Eastfield")
  tab.type("Match name", "Home")
  expect text_of(tab, "#replaced") == "Eastfield already has Home, which will be replaced."
  tab.click("Use these counts")
  expect matches(tab) == ["Home 38 actions"]
  expect opponents(tab)[3..] == ["Eastfield", "Eastfield copy"]
}
