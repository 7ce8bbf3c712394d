// Letting a match count double or triple.
import test_tabs { BrowserTab, css, open_blank_tab, open_tab, role }
import ./driver {
  add_three_matches, compared, grid, matches, open_with_left_and_right, paste_counts, rename,
  right_match, tallies, text_of, tick,
}

with test_tabs

fn weigh(tab: BrowserTab, name: Str, weight: Int) { tab.type("Weight of {name}", "×{weight}") }

// Each match's weight, in the list's order.
fn weights(tab: BrowserTab) -> Text {
  tab.texts(css("#matches label")).map(name => tab.value("Weight of {name}")).join(" ")
}

fn says_weighted(tab: BrowserTab) -> Bool {
  is_said = tab.is_visible("The opponent is weighted")
  expect is_said == text_of(tab, "#plans").lower_ascii().contains("weight")
  expect is_said == text_of(tab, "#opponent hgroup p").contains("weighted")
  is_said
}

fn goals(tab: BrowserTab) -> Text { tab.texts(css("#outcome dd"))[0] }

fn unpainted_route(tab: BrowserTab) -> Text {
  tab.click("Clear")
  stops = text_of(tab, "#route-stops").replace("?", "")
  tab.click("Undo")
  stops
}

test "the figures and the route follow a weight, and the grid doesn't" {
  set_time_limit(3m)
  tab = open_with_left_and_right()
  tab.click("Open Left")
  expect weights(tab) == "1 1 1" and compared(tab) == "15% | 12%" and not says_weighted(tab)
  expect goals(tab) == "4.66 → 3.99" and unpainted_route(tab) == "A3 › C1 › F1 › H3 › shot"

  weigh(tab, "Two", 2)
  expect compared(tab) == "9% | 18%" and says_weighted(tab)
  weigh(tab, "Two", 3)
  expect compared(tab) == "6% | 21%" and says_weighted(tab)
  expect goals(tab) == "5.40 → 5.08" and unpainted_route(tab) == "A3 › C5 › F5 › H3 › shot"

  weigh(tab, "One", 2)
  expect weights(tab) == "2 3 1" and compared(tab) == "10% | 16%"
  expect grid(tab) == ["One 37 32%* 0%", "Two 37 0% 32%*", "Three 40 19%* 6%"]
  expect tallies(tab) == "Left Best in 2 of 3 | Right Best in 1 of 3"
  expect matches(tab) == ["One 126 actions ×2", "Two 126 actions ×3", "Three 62 actions"]

  for name in ["One", "Two"] { weigh(tab, name, 1) }
  expect goals(tab) == "4.66 → 3.99" and not says_weighted(tab)
}

test "an unticked match counts for nothing, and keeps its weight through a reload" {
  set_time_limit(3m)
  tab = open_with_left_and_right()
  weigh(tab, "Two", 3)
  tick(tab, "Two")
  expect compared(tab) == "30% | 0%" and not says_weighted(tab)
  tab.reload()
  tick(tab, "Two")
  expect weights(tab) == "1 3 1" and compared(tab) == "6% | 21%" and says_weighted(tab)
}

test "a weight stays with a match that's renamed or replaced, and a new match is ×1" {
  set_time_limit(3m)
  tab = open_with_left_and_right()
  weigh(tab, "Two", 3)
  rename(tab, "match Two", "Cup")
  paste_counts(tab, right_match, name: " cup")
  expect matches(tab) == ["One 126 actions", "Cup 126 actions ×3", "Three 62 actions"]
  expect weights(tab) == "1 3 1" and compared(tab) == "6% | 21%"
  paste_counts(tab, right_match, name: "Two")
  rename(tab, "team Rovers", "Town")
  tab.reload()
  expect weights(tab) == "1 3 1 1"
}

test "a weight is set by the keyboard, which keeps its place" {
  set_time_limit(2m)
  tab = open_tab("/")
  tab.resize(1280, 800)
  add_three_matches(tab)
  tab.focus(role(:checkbox, "Two"))
  tab.press("tab")
  place = tab.bounding_box("Weight of Two")
  for (key, expected) in [("down", "1 2 1"), ("down", "1 3 1"), ("up", "1 2 1")] {
    tab.press(key)
    expect weights(tab) == expected and says_weighted(tab)
    expect tab.is_focused("Weight of Two") and tab.bounding_box("Weight of Two") == place
  }
}

test "a phone has room for a weight beside a long name" {
  set_time_limit(2m)
  name = "Northgate Athletic (H) round 1"
  tab = open_blank_tab()
  tab.add_touch_screen()
  tab.resize(360, 740)
  tab.visit("/")
  paste_counts(tab, "A3,B2,1500", team: "Rovers", name: name)
  weigh(tab, name, 3)
  expect matches(tab) == ["{name} 1,500 actions ×3"] and says_weighted(tab)
  expect tab.bounding_box(css("#matches label span")).height < 50.0
  expect tab.bounding_box("Weight of {name}").height >= 40.0
  for part in [css("html"), css("#matches")] { expect not tab.overflows_horizontally(part) }
}
