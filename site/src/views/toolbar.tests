import test_tabs { css, open_tab, role }
import ../driver { open_cleared, open_with, paint, painted, text_of, zone }

with test_tabs

test "a budget that's below the paint, or out of range, is refused" {
  tab = open_tab("/")
  for (typed, reason) in [
    ("12", "The budget can't go below the 13 points painted. Erase some first."),
    ("121", "A budget is a whole number from 0 to 120."),
    ("-1", "A budget is a whole number from 0 to 120."),
  ] {
    tab.type("Budget", typed)
    tab.press("enter")
    expect text_of(tab, "#hint") == reason and tab.value("Budget") == "24"
  }

  tab.type("Budget", "13")
  tab.press("enter")
  expect text_of(tab, "#effort-left") == "0 left of"
}

test "a budget that isn't a whole number changes nothing" {
  tab = open_tab("/")
  tab.type("Budget", each("20.5", ""))
  tab.click("Screen")
  expect text_of(tab, "#effort-left") == "11 left of" and tab.value("Budget") == "24"
}

test "Clear can be undone, and a refused click is no step" {
  tab = open_tab("/")
  paint(tab, "Erase", "A1")
  expect tab.is_disabled("Undo")
  tab.click("Clear")
  expect painted(tab, "screen") == "" and tab.is_disabled("Clear")
  tab.click("Undo")
  expect painted(tab, "screen") == "E2 E3 E3 E4" and tab.is_disabled("Undo")
}

test "paint outlasts a reload, and Undo never erases another tab's" {
  first = open_cleared()
  paint(first, "Press", "A1")
  second = open_tab("/")
  paint(second, "Press", "A2")
  expect painted(first, "press") == "A1 A2" and first.is_disabled("Undo")
  first.reload()
  expect painted(first, "press") == "A1 A2"
}

test "the meter has a part for each tactic, and one for what's left" {
  tab = open_tab("/")
  parts = [1, 2, 3, 4].map(part => tab.attribute(css(".bar i:nth-child({part})"), "style") else "")
  expect parts == [6, 4, 3, 11].map(points => "flex-grow: {points};")
}

test "a budget of 0 is allowed, and then nothing can be painted" {
  tab = open_cleared()
  tab.type("Budget", "0")
  paint(tab, "Screen", "C3")
  expect tab.value("Budget") == "0" and painted(tab, "screen") == ""
}

test "Undo takes a budget back with its paint, and leaves the opponent" {
  tab = open_tab("/")
  tab.click("Clear")
  tab.type("Budget", "2")
  tab.press("enter")
  tab.type("Opponent", "Northgate Athletic")
  for (left, budget) in [("24", "24"), ("11", "24")] {
    tab.click("Undo")
    expect text_of(tab, "#effort-left") == "{left} left of" and tab.value("Budget") == budget
  }

  expect tab.is_disabled("Undo") and text_of(tab, "#opponent h2") == "Northgate Athletic"
}

test "a budget that has just been typed holds for a finger's stroke" {
  tab = open_cleared()
  tab.type("Budget", "3")
  tab.finger_down(zone("A1"), 20.0, 20.0)
  tab.finger_move(zone("H1"), 20.0, 20.0)
  tab.finger_up()
  expect painted(tab, "press") == "A1 B1 C1" and text_of(tab, "#effort-left") == "0 left of"
}

test "a budget that has just been raised pays for the very next click" {
  tab = open_tab("/")
  tab.click("Open High press")
  tab.type("Budget", "30")
  tab.click(zone("H5"))
  expect text_of(tab, "#effort-left") == "5 left of"
}

test "a budget that's refused as a stroke begins is explained, until the next stroke" {
  tab = open_tab("/")
  tab.type("Budget", "12")
  tab.click(zone("H5"))
  expect text_of(tab, "#hint")
    == "The budget can't go below the 13 points painted. Erase some first."
  tab.click(zone("H5"))
  expect text_of(tab, "#hint").starts_with("Drag on the pitch to press.")
}

test "painting and Undo go on when the storage is full or damaged, and are saved once they can be" {
  tab = if each(false, true) { open_with("playbook", "damaged") } else { open_tab("/") }
  tab.set_storage_full(true)
  tab.click("Clear")
  paint(tab, "Press", "A1 A2 A3")
  tab.click("Undo")
  expect painted(tab, "press") == "A1 A2"
  expect tab.has_text(role(:alert), "couldn't be saved")
  tab.set_storage_full(false)
  paint(tab, "Press", "A4")
  tab.reload()
  expect painted(tab, "press") == "A1 A2 A4"
}

test "a budget of 20.5, or an empty one, is refused as 121 is" {
  tab = open_tab("/")
  tab.type("Budget", each("20.5", ""))
  tab.press("enter")
  expect text_of(tab, "#hint") == "A budget is a whole number from 0 to 120."
  expect text_of(tab, "#effort-left") == "11 left of" and tab.value("Budget") == "24"
}

test "whatever is entered, the field shows the real budget, and a refusal is explained" {
  set_time_limit(2m)
  way_out = each("enter", "tab", "stroke")
  tab = open_tab("/")
  tab.click("Inspect")
  var budget = 24
  for (typed, taken) in [
    ("20.5", none),
    ("20.5", none),
    ("30", some(30)),
    ("", none),
    ("-", none),
    ("020", some(20)),
    ("20.0", none),
    ("1e", none),
    ("120", some(120)),
    ("0.5", none),
    ("121", none),
    ("99999999999999999999", none),
  ] {
    tab.type("Budget", typed)
    if way_out == "stroke" { tab.click(zone("A1")) } else { tab.press(way_out) }
    budget = taken else budget
    expect tab.value("Budget") == "{budget}"
    expect text_of(tab, "#effort-left") == "{budget - 13} left of"
    expect (text_of(tab, "#hint") == "A budget is a whole number from 0 to 120.") == (taken is none)
    tab.click("Inspect")
  }
}
