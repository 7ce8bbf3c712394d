// A warning or a refusal in a dialog has to be where she can see it, whatever the window's size.
import test_tabs { BrowserTab, css, open_tab, role, wait }
import ./driver { is_in_sight, matches, paste_counts, rows, text_of }

with test_tabs

fn open_with_home(width: Int, height: Int) -> BrowserTab {
  tab = open_tab("/")
  paste_counts(tab, rows("A3,C1,36 H3,shot,12 H3,lost,8"), team: "Rovers", name: "Home")
  tab.resize(width, height)
  tab
}

test "Enter shows a warning that's out of sight, and only then replaces the match" {
  set_time_limit(2m)
  (width, height, sheet, field, typed) = each(
    (1366, 650, "G3,shot,1", "Match name", "Home"),
    (390, 740, "G3,shot,1", "Match name", "Home"),
    (1536, 730, "match,team,type,x,y,end_x,end_y\nHome,Rovers,shot,90,50,,", "Team name", "Rovers"),
  )
  tab = open_with_home(width, height)
  tab.click("Paste counts")
  tab.paste("Counts", sheet)
  tab.type(field, typed)
  wait(1s)
  expect not is_in_sight(tab, css("#replaced"))
  tab.press("enter")
  wait(1s)
  expect matches(tab) == ["Home 56 actions"]
  expect text_of(tab, "#replaced") == "Rovers already has Home, which will be replaced."
  expect is_in_sight(tab, css("#replaced"))
  tab.press("enter")
  expect matches(tab) == ["Home 1 action"]
}

test "a refusal is in sight after Enter on a phone" {
  tab = open_with_home(390, 740)
  tab.click("Paste counts")
  tab.paste("Counts", "A3,Z9")
  tab.press_in("Match name", "enter")
  expect is_in_sight(tab, css("dialog [role=alert]")) and matches(tab) == ["Home 56 actions"]
}
