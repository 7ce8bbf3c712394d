import test_tabs { css, open_tab, role, wait }
import ./driver { begin_paste, compared, efforts, left_match, paint, paste_counts, text_of }
import ./rules/fixtures { riverside_events }

with test_tabs

test "the pitch has forty zones, and the tabs change what they show" {
  tab = open_tab("/")
  expect tab.count(css(".zone")) == 40
  expect tab.is_visible("The chance that we concede, once they have the ball in a zone.")
  tab.click("Clear")
  tab.click(role(:tab, "Prevented"))
  expect tab.texts(css("#zone-D3 .figure")) == ["0%"]
}

test "each map's legend gives the ends of its scale" {
  tab = open_tab("/")
  for (map, ends) in [
    ("Danger", "0.8% 12%"), ("Prevented", "−60% 60%"), ("Ball wins", "0 8"),
    ("Open space", "−8 +8"),
  ] {
    tab.click(role(:tab, map))
    expect tab.texts(css("#map-scale")) == [ends]
  }
}

test "the keys pick a brush, turn the maps and undo, but not while a name is typed" {
  tab = open_tab("/")
  for key in ["2", "m", "m"] { tab.press(key) }
  expect tab.attribute("Screen", "aria-pressed") == "true"
  expect tab.is_visible("Where we win the ball, in every 100 of their possessions.")
  tab.click("Clear")
  tab.press("ctrl+z")
  expect tab.is_enabled("Clear")
  tab.press("ctrl+shift+z")
  expect tab.is_disabled("Clear")
  tab.type("Plan name", "4-4-1")
  expect tab.attribute("Screen", "aria-pressed") == "true"
}

test "the guide opens and closes" {
  tab = open_tab("/")
  tab.click("How it works")
  expect tab.has_text(role(:dialog), "Markov chain")
  tab.click("Close")
  expect tab.count(role(:dialog)) == 0
}

test "the page fits a phone and a tablet" {
  tab = open_tab("/")
  tab.resize(each(360, 800, 1024, 1220), 800)
  tab.click("Watch them play")
  expect not tab.overflows_horizontally(css("html"))

  // A plan's name has room for a line or two, and isn't squeezed into a column of letters.
  expect tab.bounding_boxes(css(".open-plan span")).all(name => name.height < 50.0)
  expect tab.texts(css(".headline")).size == 1
}

test "random use breaks nothing" {
  set_time_limit(3m)
  open_tab("/").run_random_steps(120)
}

test "a short laptop window has the toolbar on one line, and the plans as a table" {
  tab = open_tab("/")
  tab.resize(1280, 650)
  expect tab.bounding_box(css(".toolbar")).height < 50.0
  expect tab.bounding_boxes(css("#plans tbody tr:has(.open-plan)")).all(row => row.height < 100.0)
}

test "each number key picks its own tool" {
  tab = open_tab("/")
  for (key, tool) in [
    ("5", "Inspect"), ("4", "Erase"), ("3", "Stand off"), ("2", "Screen"), ("1", "Press"),
  ] {
    tab.press(key)
    expect tab.texts(css(".tool[aria-pressed=true]")) == [tool]
  }
}

test "the longest names fit a phone, a tablet and a laptop" {
  name = "W".repeat(40)
  tab = open_tab("/")
  tab.type("Plan name", name)
  tab.click("Paste counts")
  tab.type("Team name", name)
  tab.paste("Counts", "A3,B2,30")
  tab.click("Use these counts")
  for width in [360, 800, 1280] {
    tab.resize(width, 800)
    expect not tab.overflows_horizontally(css("html"))
    tab.click("Paste counts")
    expect not tab.overflows_horizontally(role(:dialog))
    tab.click("Cancel")
  }
}

test "teams with long names, their events and their dialogs fit a phone" {
  set_time_limit(2m)
  name = "W".repeat(40)
  tab = open_tab("/")
  tab.resize(360, 740)
  tab.type("Plan name", name)
  for _ in 0..2 {
    begin_paste(tab, riverside_events.replace("Riverside", name).replace("Away", name))
    tab.type("Pitch size", "120 × 80")
    expect not tab.overflows_horizontally(role(:dialog))
    expect not tab.overflows_horizontally(css("#preview > div"))

    // The second time replaces the matches, so the warning has to show as she scrolls down.
    tab.hover("Use these counts")
    wait(100ms)
    tab.click("Use these counts")
  }

  wait(1s)
  expect tab.is_visible(css(".shortfall")) and tab.is_visible(css("#by-match"))
  expect not tab.overflows_horizontally(css("html"))
  expect not tab.overflows_horizontally(css("#matches"))
  for button in ["Rename match", "Delete match", "Delete team"] {
    tab.click("{button} {name}")
    expect not tab.overflows_horizontally(css("dialog"))
    tab.click("Cancel")
  }
}

test "the README's example gives the figures that it shows" {
  set_time_limit(2m)
  tab = open_tab("/")
  paste_counts(tab, left_match, team: "Rovers")
  tab.click("New plan")
  paint(tab, "Press", "C1 C1 C1")
  paint(tab, "Screen", "D1 D1")
  expect text_of(tab, ".headline") == "40% of the danger prevented"
  expect text_of(tab, "#outcome dd") == "3.83 → 2.31 | 20.8 → 13.4 | 34.6 → 54.9"
  expect tab.texts(css("#wins li"))[0] == "C1 26.1 wins"
  expect text_of(tab, "#route-stops") == "A3 › C1 › F1 › H3? › shot"
  expect compared(tab) == "25% | 36% | 21% | 40%" and efforts(tab)[3] == "5 of 24"
}
