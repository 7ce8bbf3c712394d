// A double click that closes a dialog does nothing to what's behind it.
import test_tabs { BoundingBox, BrowserTab, css, open_tab, role, wait }
import ./driver { begin_paste, matches, paint, painted, paste_counts, text_of, zone }

with test_tabs

test "a double click on Cancel paints nothing" {
  set_time_limit(2m)
  tab = open_tab("/")
  tab.resize(1440, 900)
  paint(tab, "Stand off", "G5 G5 G5")
  before = painted(tab, "stand_off")
  tab.click("Press")
  tab.click("Paste counts")
  tab.double_click("Cancel")
  expect tab.count(role(:dialog)) == 0 and painted(tab, "stand_off") == before
  expect tab.name_of(zone("G5")).contains("Stand off 3")
}

test "a double click on Use these counts adds one match, and one on a zone then adds two points" {
  set_time_limit(2m)
  tab = open_tab("/")
  tab.resize(1366, 650)
  begin_paste(tab, "G3,shot,1")
  tab.double_click("Use these counts")
  expect matches(tab) == ["Match 1 1 action"] and text_of(tab, "#effort-left") == "11 left of"
  tab.double_click(zone("A5"))
  wait(1s)
  tab.double_click(zone("H5"))
  expect tab.name_of(zone("A5")).contains("Press 2") and tab.name_of(zone("H5")).contains("Press 2")
}

// Where the middle of a box is, from the target's top left corner.
fn middle_in(tab: BrowserTab, target: Str, box: BoundingBox) -> (F64, F64) {
  around = tab.bounding_box(target)
  (box.x + box.width / 2.0 - around.x, box.y + box.height / 2.0 - around.y)
}

// The first press closes the dialog. A finger never lands in quite the same place again.
fn press_twice(tab: BrowserTab, over: BoundingBox, is_touch: Bool) {
  (x, y) = middle_in(tab, role(:dialog), over)
  if not is_touch {
    tab.point_at(role(:dialog), x, y)
    return tab.double_click(role(:dialog))
  }

  tab.finger_down(role(:dialog), x, y)
  tab.finger_up()
  wait(150ms)
  again = middle_in(tab, css(".app"), over)
  tab.finger_down(css(".app"), again.0 + 15.0, again.1)
  tab.finger_up()
}

fn saved(tab: BrowserTab) -> List<Text?> {
  ["playbook", "opponent"].map(name => tab.stored(:local, name))
}

test "no button of any dialog lets a double click or a double tap through to the pitch" {
  set_time_limit(4m)
  is_touch = each(false, true)
  tab = open_tab("/")
  tab.resize(1000, 800)
  for name in ["Home", "Away"] { paste_counts(tab, "A3,B2,5", team: "Rovers", name: name) }
  paint(tab, "Screen", "A1")
  for (opener, closer) in [
    ("Paste counts", "Cancel"), ("Paste counts", "Use these counts"), ("How it works", "Close"),
    ("Rename match Home", "Cancel"), ("Rename match Home", "Rename"),
    ("Delete match Away", "Cancel"), ("Delete match Away", "Delete"),
  ] {
    before = saved(tab)
    tab.click(opener)
    if closer == "Use these counts" { tab.paste("Counts", "G3,shot,1") }

    // This takes the page back to its top, where the pitch is.
    for height in [4000, 800] { tab.resize(1000, height) }
    tab.hover(closer)
    button = tab.bounding_box(closer)
    expect tab.bounding_box(css("#zones")).overlaps(button)
    press_twice(tab, button, is_touch)
    wait(1s)
    expect tab.count(role(:dialog)) == 0 and saved(tab) == before
  }
}

test "nor does a double click outside a dialog, whatever control is there" {
  set_time_limit(4m)
  is_touch = each(false, true)
  tab = open_tab("/")
  tab.resize(1920, 1800)
  paint(tab, "Screen", "A1")
  before = saved(tab)
  for behind in [zone("A2"), "Matches scouted", "Plan name", "Erase", "Delete Low block"] {
    box = tab.bounding_box(behind)
    tab.click("Paste counts")
    press_twice(tab, BoundingBox { ..box, width: min(box.width, 60.0) }, is_touch)
    wait(1s)
    expect tab.count(role(:dialog)) == 0 and saved(tab) == before and not tab.is_focused(behind)
  }
}
