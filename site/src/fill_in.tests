// "Fill in from" one of her own teams mustn't count that team twice.
import test_tabs { BrowserTab, css, open_tab }
import ./driver { eastfield_home, matches, open_file, open_with, opponents, paste_counts, text_of }

with test_tabs

fn fill_in_from_eastfield() -> BrowserTab {
  tab = open_tab("/")
  paste_counts(tab, eastfield_home, team: "Eastfield", name: "Home")
  tab.click("Paste counts")
  tab.click("Fill in from Eastfield")
  tab
}

test "filled-in counts make a team of their own, unless she types the team's name" {
  set_time_limit(3m)
  tab = fill_in_from_eastfield()
  tab.reload()
  tab.click("Paste counts")
  tab.click("Use these counts")
  expect text_of(tab, "#opponent h2") == "Eastfield copy" and matches(tab) == ["Match 1 36 actions"]
  tab.type("Opponent", "Eastfield")
  expect matches(tab) == ["Home 36 actions"]
  expect tab.count(css("#zone-A1.uncertain, #zone-H3.uncertain")) == 2

  tab.click("Paste counts")
  tab.click("Fill in from Eastfield")
  tab.type("Counts", tab.value("Counts").replace("A1,lost,1", "A1,lost,3"))
  expect tab.value("Team name") == "Eastfield copy 2"
  tab.type("Team name", "Eastfield")
  tab.type("Match name", "Home")
  expect text_of(tab, "#replaced") == "Eastfield already has Home, which will be replaced."
  tab.click("Use these counts")
  expect matches(tab) == ["Home 38 actions"]
  expect opponents(tab)[3..] == ["Eastfield", "Eastfield copy"]
}

fn reopen(tab: BrowserTab) {
  tab.reload()
  tab.click("Paste counts")
}

// Each of these leaves Eastfield's counts in the field, with the dialog open.
fn go_on(tab: BrowserTab, step: Str) {
  match step {
    "edit" => tab.paste("Counts", "C3,D2,7\n")
    "cut and paste" => {
      counts = tab.value("Counts")
      tab.press_in("Counts", "ctrl+a")
      tab.press("backspace")
      tab.paste("Counts", counts.replace(",", "\t"))
    }
    "reload" => reopen(tab)
    "face another" => {
      tab.click("Cancel")
      tab.type("Opponent", "Northgate Athletic")
      tab.click("Paste counts")
    }
    "put back" => {
      open_file(tab, "A3,B2,30")
      tab.click("Put it back")
    }
    "name taken" => {
      other = open_tab("/")
      paste_counts(other, "A3,B2,5", team: tab.value("Team name").upper_ascii())
      other.close()
    }
    else => panic("there's no such step")
  }
}

const steps: List<Text> = [
  "edit", "cut and paste", "reload", "face another", "put back", "name taken",
]

test "whatever she does before she uses them, filled-in counts join no team that's already there" {
  set_time_limit(3m)
  first = each(0..steps.size)
  tab = fill_in_from_eastfield()
  for at in first..first + 3 { go_on(tab, steps[at % steps.size]) }
  known = opponents(tab)
  tab.click("Use these counts")
  expect opponents(tab).size == known.size + 1 and not known.has(text_of(tab, "#opponent h2"))
  expect matches(tab).size == 1
  tab.type("Opponent", "Eastfield")
  expect matches(tab) == ["Home 36 actions"]
}

test "other counts go to the team on the board again, once the filled-in ones have gone" {
  set_time_limit(2m)
  tab = fill_in_from_eastfield()
  expect tab.value("Team name") == "Eastfield copy"
  match each("file", "emptied", "events") {
    "file" => open_file(tab, "A3,B2,30")
    "emptied" => {
      tab.type("Counts", "")
      tab.click("Cancel")
      tab.click("Paste counts")
    }
    else => tab.type("Counts", "type,x,y,end_x,end_y\nshot,90,50")
  }

  expect tab.value("Team name") == "Eastfield"
}

test "counts that an earlier version left in the dialog are still there" {
  tab = open_with("draft of counts", `"A3,B2,30"`, area: :session)
  tab.click("Paste counts")
  expect tab.value("Counts") == "A3,B2,30"
}

test "a team's name that was typed before Fill in is kept" {
  set_time_limit(2m)
  tab = open_tab("/")
  paste_counts(tab, "A3,B2,5", team: "Rovers", name: "Home")
  tab.click("Paste counts")
  tab.type("Team name", "City")
  tab.click("Fill in from Rovers")
  expect tab.value("Team name") == "City"
  tab.click("Use these counts")
  expect text_of(tab, "#opponent h2") == "City" and matches(tab) == ["Match 1 5 actions"]
  expect opponents(tab)[3..] == ["City", "Rovers"]
}
