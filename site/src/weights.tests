// Letting a match count double or triple.
import json
import test_tabs { BrowserTab, css, open_blank_tab, open_tab, role, wait }
import ./driver {
  add_three_matches, compared, eastfield_home, efforts, goals, grid, left_match, map_titles,
  matches, mixed_match, open_cleared, open_with_left_and_right, paint, painted, paste_counts,
  rename, right_match, route_stops, tallies, text_of, tick,
}
import ./rules/count_sheet

with test_tabs

fn weigh(tab: BrowserTab, name: Str, weight: Int) { tab.type("Weight of {name}", "×{weight}") }

// Each match's weight, in the list's order.
fn weights(tab: BrowserTab) -> Text {
  tab.texts(css("#matches label")).map(name => tab.value("Weight of {name}")).join(" ")
}

fn says_weighted(tab: BrowserTab) -> Bool {
  is_said = tab.is_visible("The opponent is weighted")
  expect is_said == text_of(tab, "#plans").lower_ascii().contains("weight")
  expect is_said == text_of(tab, "#opponent hgroup p").contains("weighted")
  is_said
}

fn unpainted_route(tab: BrowserTab) -> Text {
  tab.click("Clear")
  stops = route_stops(tab)
  tab.click("Undo")
  stops
}

test "the figures and the route follow a weight, and the grid doesn't" {
  set_time_limit(3m)
  tab = open_with_left_and_right()
  tab.click("Open Left")
  expect weights(tab) == "1 1 1" and compared(tab) == "15% | 12%" and not says_weighted(tab)
  expect goals(tab) == "4.66 → 3.99" and unpainted_route(tab) == "A3 › C1 › F1 › H3 › shot"

  weigh(tab, "Two", 2)
  expect compared(tab) == "9% | 18%" and says_weighted(tab)
  weigh(tab, "Two", 3)
  expect compared(tab) == "6% | 21%" and says_weighted(tab)
  expect goals(tab) == "5.40 → 5.08" and unpainted_route(tab) == "A3 › C5 › F5 › H3 › shot"

  weigh(tab, "One", 2)
  expect weights(tab) == "2 3 1" and compared(tab) == "10% | 16%"
  expect grid(tab) == ["One 37 32%* 0%", "Two 37 0% 32%*", "Three 40 19%* 6%"]
  expect tallies(tab) == "Left Best in 2 of 3 | Right Best in 1 of 3"
  expect matches(tab) == ["One 126 actions ×2", "Two 126 actions ×3", "Three 62 actions"]

  for name in ["One", "Two"] { weigh(tab, name, 1) }
  expect goals(tab) == "4.66 → 3.99" and not says_weighted(tab)
}

test "an unticked match counts for nothing, and keeps its weight through a reload" {
  set_time_limit(3m)
  tab = open_with_left_and_right()
  weigh(tab, "Two", 3)
  tick(tab, "Two")
  expect compared(tab) == "30% | 0%" and not says_weighted(tab)
  tab.reload()
  tick(tab, "Two")
  expect weights(tab) == "1 3 1" and compared(tab) == "6% | 21%" and says_weighted(tab)
}

test "a weight stays with a match that's renamed or replaced, and a new match is ×1" {
  set_time_limit(3m)
  tab = open_with_left_and_right()
  weigh(tab, "Two", 3)
  rename(tab, "match Two", "Cup")
  paste_counts(tab, right_match, name: " cup")
  expect matches(tab) == ["One 126 actions", "Cup 126 actions ×3", "Three 62 actions"]
  expect weights(tab) == "1 3 1" and compared(tab) == "6% | 21%"
  paste_counts(tab, right_match, name: "Two")
  rename(tab, "team Rovers", "Town")
  tab.reload()
  expect weights(tab) == "1 3 1 1"
}

test "a weight is set by the keyboard, which keeps its place" {
  set_time_limit(2m)
  tab = open_tab("/")
  tab.resize(1280, 800)
  add_three_matches(tab)
  tab.focus(role(:checkbox, "Two"))
  tab.press("tab")
  place = tab.bounding_box("Weight of Two")
  for (key, expected) in [("down", "1 2 1"), ("down", "1 3 1"), ("up", "1 2 1")] {
    tab.press(key)
    expect weights(tab) == expected and says_weighted(tab)
    expect tab.is_focused("Weight of Two") and tab.bounding_box("Weight of Two") == place
  }
}

test "a phone has room for a weight beside a long name" {
  set_time_limit(2m)
  name = "Northgate Athletic (H) round 1"
  tab = open_blank_tab()
  tab.add_touch_screen()
  tab.resize(360, 740)
  tab.visit("/")
  paste_counts(tab, "A3,B2,1500", team: "Rovers", name: name)
  weigh(tab, name, 3)
  expect matches(tab) == ["{name} 1,500 actions ×3"] and says_weighted(tab)
  expect tab.bounding_box(css("#matches label span")).height < 50.0
  expect tab.bounding_box("Weight of {name}").height >= 40.0
  for part in [css("html"), css("#matches")] { expect not tab.overflows_horizontally(part) }
}

// Eastfield were seen 16 times in A1, and played to H3 just once.
test "a weight makes no zone certain, and no freak pass part of a route" {
  set_time_limit(2m)
  tab = open_cleared()
  paste_counts(tab, eastfield_home, team: "Eastfield", name: "Home")
  paint(tab, "Inspect", "A1")
  before = text_of(tab, "#zone-danger")
  weigh(tab, "Home", 3)
  expect text_of(tab, "#zone-danger") != before and says_weighted(tab)
  expect text_of(tab, "#evidence").starts_with("36 actions recorded. 40 zones are uncertain")
  expect tab.count(css(".zone.uncertain")) == 40
  expect text_of(tab, "#zone-actions") == "16, so uncertain"
  expect text_of(tab, "#route-stops").starts_with("A1? › B1? › ")

  tab.click("Paste counts")
  tab.click("Fill in from Eastfield")
  expect count_sheet.parse(tab.value("Counts")) == count_sheet.parse(eastfield_home)
}

// Each map's figures, and then where the assistant puts three points.
fn maps_and_advice(tab: BrowserTab) -> List<Text> {
  var found = List<Text>()
  for map in map_titles {
    tab.click(role(:tab, map))
    found.push(text_of(tab, ".zone .figure").replace("?", ""))
  }

  tab.click("Concede less")
  wait(1s)
  found.push(["press", "screen", "stand_off"].map(tactic => painted(tab, tactic)).join(" | "))
  tab.click("Undo")
  found
}

test "the maps and the assistant take a match at ×3 as they would three copies of it" {
  set_time_limit(3m)
  tab = open_cleared()
  tab.type("Budget", "4")

  // The assistant can't then press in A3, which is best whichever wing they favor.
  paint(tab, "Screen", "A3")
  add_three_matches(tab)
  plain = maps_and_advice(tab)
  weigh(tab, "Two", 3)
  weighted = maps_and_advice(tab)
  for at, found in weighted { expect found != plain[at] }

  weigh(tab, "Two", 1)
  for _ in 0..2 { paste_counts(tab, right_match) }
  expect maps_and_advice(tab) == weighted
}

test "a ticked match's weight stops the assistant and starts the watched tally over" {
  set_time_limit(2m)
  tab = open_cleared()
  paste_counts(tab, "start,A3,1000\nA3,lost,1000\nH3,shot,1", name: "One")
  tab.set_frame_rate(10)
  tab.click("Watch them play")
  wait(2s)
  expect not text_of(tab, "#tally").starts_with("0 won")
  weigh(tab, "One", 2)
  expect text_of(tab, "#tally") == "0 won · 0 missed · 0 scored"

  tab.click("Concede less")
  weigh(tab, "One", 3)
  wait(1s)
  expect efforts(tab)[0] == "1 of 24"
}

test "two tabs keep each other's weights, and a weight rewrites no other match" {
  set_time_limit(2m)
  (here, other) = (open_tab("/"), open_tab("/"))
  add_three_matches(here)
  tick(here, "Three")
  three = here.stored_file(`matches/["rovers","three"]`)
  other.focus("Weight of One")
  weigh(here, "Two", 3)
  other.press("down")
  for tab in [here, other] {
    expect matches(tab) == ["One 126 actions ×2", "Two 126 actions ×3", "(Three 62 actions)"]
  }

  expect three is not none and here.stored_file(`matches/["rovers","three"]`) == three
}

test "matches that were saved before there were weights open at ×1, with no notice" {
  set_time_limit(3m)
  tab = open_with_left_and_right()
  for number, (name, sheet) in [("One", left_match), ("Two", right_match), ("Three", mixed_match)] {
    seen = json.encode(count_sheet.parse(sheet))
    saved = `{"team_name":"Rovers","played":{"name":"`
      + name
      + `","seen":`
      + seen
      + ",\"is_ticked\":true,\"number\":{number}}}"
    tab.store_file("matches/[\"rovers\",\"{name.lower_ascii()}\"]", saved.bytes)
  }

  tab.reload()
  tab.click("Open Left")
  expect weights(tab) == "1 1 1" and tab.count(css(".toast")) == 0 and not says_weighted(tab)
  expect compared(tab) == "15% | 12%" and goals(tab) == "4.66 → 3.99"
}

test "a made-up team has no weights, even after a team that has" {
  set_time_limit(2m)
  tab = open_tab("/")
  expect goals(tab) == "1.23 → 1.02" and tab.count(css("#opponent select")) == 0
  paste_counts(tab, left_match, name: "Match 1")
  weigh(tab, "Match 1", 3)
  expect tab.count(css("#opponent select")) == 1
  tab.type("Opponent", "Harbor Wanderers")
  expect goals(tab) == "1.23 → 1.02" and tab.count(css("#opponent select")) == 0
  expect not says_weighted(tab)
}
