import test_tabs { BrowserTab, css, open_tab, wait }
import ../driver { open_cleared, paint, painted, text_of, zone }

with test_tabs

fn move_to(tab: BrowserTab, name: Str) { tab.point_at(zone(name), 20.0, 20.0) }

test "each click adds a point, up to three" {
  tab = open_cleared()
  paint(tab, "Press", "B2 B2 B2 C4")
  paint(tab, "Screen", "E1")
  expect painted(tab, "press") == "B2 B2 B2 C4" and painted(tab, "screen") == "E1"
  expect text_of(tab, "#effort-left") == "19 left of"
  expect tab.count(css(".pitch .paint [data-tactic=press]")) == 3
  paint(tab, "Press", "B2")
  expect text_of(tab, "#hint") == "B2 is full. A zone holds 3 points."
  wait(6s)
  expect text_of(tab, "#hint").starts_with("Drag on the pitch to press.")
}

test "another brush changes a zone's tactic, and the eraser takes back a point" {
  tab = open_cleared()
  paint(tab, "Press", "B2 B2")
  paint(tab, "Stand off", "B2")
  expect painted(tab, "press") == "" and painted(tab, "stand_off") == "B2 B2"
  tab.right_click(zone("B2"))
  expect painted(tab, "stand_off") == "B2"
  paint(tab, "Erase", "B2 B2")
  expect text_of(tab, "#effort-left") == "24 left of"
}

test "the zone behind a press is marked until it's covered" {
  tab = open_cleared()
  paint(tab, "Press", "B2")
  expect tab.count(css(".exposed")) == 1 and tab.count(css("#zone-C2 .exposed")) == 1
  paint(tab, "Screen", "C2")
  expect tab.count(css(".exposed")) == 0
}

test "a stroke paints every zone on its way once, and is one step to undo" {
  tab = open_cleared()
  move_to(tab, "A2")
  tab.pointer_down()
  for name in ["D2", "B2", "B3"] { move_to(tab, name) }
  tab.pointer_up()
  move_to(tab, "H5")
  expect painted(tab, "press") == "A2 B2 B3 C2 D2"
  tab.click("Undo")
  expect text_of(tab, "#effort-left") == "24 left of"
  tab.click("Redo")
  expect painted(tab, "press") == "A2 B2 B3 C2 D2"
}

test "a stroke that leaves the pitch paints nothing until it's back, and ends out there" {
  tab = open_cleared()
  move_to(tab, "A1")
  tab.pointer_down()
  tab.point_at(zone("A1"), 20.0, -30.0)
  move_to(tab, "D1")
  tab.point_at(zone("D1"), 20.0, -30.0)
  tab.pointer_up()
  move_to(tab, "F1")
  expect painted(tab, "press") == "A1 D1"
}

test "a stroke stops painting when the budget runs out" {
  tab = open_cleared()
  tab.type("Budget", "3")
  move_to(tab, "A1")
  tab.pointer_down()
  move_to(tab, "H1")
  tab.pointer_up()
  expect painted(tab, "press") == "A1 B1 C1"
  expect text_of(tab, "#hint") == "No effort is left. Erase some, or raise the budget."
}

test "a finger paints, a second one doesn't, and an interrupted touch ends the stroke" {
  tab = open_cleared()
  tab.finger_down(zone("A1"), 20.0, 20.0)
  tab.finger_down(zone("H5"), 20.0, 20.0, finger: 2)
  tab.finger_move(zone("B1"), 20.0, 20.0)
  tab.cancel_touch()
  tab.tap(zone("E3"))
  expect painted(tab, "press") == "A1 B1 E3"
}

test "the keyboard moves over the pitch, paints and erases" {
  tab = open_cleared()
  tab.focus(zone("A3"))
  for key in ["left", "right", "up", "enter", "space", "down", "down", "enter", "delete"] {
    tab.press(key)
  }

  expect painted(tab, "press") == "B2 B2" and tab.is_focused(zone("B4"))
  expect tab.name_of(zone("B2")).ends_with("Press 2")
}

fn use_pointer(tab: BrowserTab, gesture: Str) {
  match gesture {
    "click" => tab.click(zone("A5"))
    "tap" => tab.tap(zone("A5"))
    "right click" => tab.right_click(zone("B1"))
    "drag" => {
      move_to(tab, "A5")
      tab.pointer_down()
      move_to(tab, "H5")
      tab.pointer_up()
    }
    else => {
      tab.finger_down(zone("A5"), 20.0, 20.0)
      tab.finger_move(zone("H5"), 20.0, 20.0)
      tab.finger_up()
    }
  }
}

// The open plan's row in the table, and then what each Undo leaves of it.
fn unwind(tab: BrowserTab) -> List<Text> {
  var rows = List<Text>()
  loop {
    rows.push(text_of(tab, "#plans tr:has([aria-current=true])"))
    if tab.is_disabled("Undo") { return rows }
    tab.click("Undo")
  }
}

// The starter's plan has 13 points painted, so a budget of 12 is refused, and 13 leaves none.
test "what's typed counts before any use of the pitch, just as if Enter had been pressed" {
  set_time_limit(3m)
  (field, typed) = each(("Budget", "12"), ("Budget", "13"), ("Plan name", "Trap"))
  tab = open_tab("/")
  for gesture in ["click", "tap", "right click", "drag", "swipe"] {
    steps = [true, false].map(presses_enter => {
      tab.type(field, typed)
      if presses_enter { tab.press("enter") }
      use_pointer(tab, gesture)
      unwind(tab)
    })

    expect steps[0] == steps[1]
  }
}
