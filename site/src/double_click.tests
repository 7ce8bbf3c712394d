// A double click that closes a dialog does nothing to what's behind it.
import test_tabs { BrowserTab, css, open_tab, role, wait }
import ./driver { matches, paint, painted, paste_counts, text_of, zone }

with test_tabs

test "a double click on Cancel paints nothing" {
  set_time_limit(2m)
  tab = open_tab("/")
  tab.resize(1440, 900)
  paint(tab, "Stand off", "G5 G5 G5")
  before = painted(tab, "stand_off")
  tab.click("Press")
  tab.click("Paste counts")
  tab.double_click("Cancel")
  expect tab.count(role(:dialog)) == 0 and painted(tab, "stand_off") == before
  expect tab.name_of(zone("G5")).contains("Stand off 3")
}

test "a double click on Use these counts adds one match, and one on a zone then adds two points" {
  set_time_limit(2m)
  tab = open_tab("/")
  tab.resize(1366, 650)
  tab.click("Paste counts")
  tab.paste("Counts", "G3,shot,1")
  tab.double_click("Use these counts")
  expect matches(tab) == ["Match 1 1 action"] and text_of(tab, "#effort-left") == "11 left of"
  tab.double_click(zone("A5"))
  wait(1s)
  tab.double_click(zone("H5"))
  expect tab.name_of(zone("A5")).contains("Press 2") and tab.name_of(zone("H5")).contains("Press 2")
}
