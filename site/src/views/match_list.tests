import test_tabs { BrowserTab, css, open_tab, role, wait }
import ../driver {
  add_eastfield, efforts, goals, matches, open_cleared, paint, paste_counts, route_stops, rows,
  text_of, tick,
}

with test_tabs

fn expect_readings(tab: BrowserTab, evidence: Str, stops: Str, odds: Str) {
  paint(tab, "Inspect", "A1")
  expect text_of(tab, "#evidence").starts_with(evidence)
  expect route_stops(tab) == stops
  expect text_of(tab, "#route-odds").ends_with(", at {odds}.")
}

test "the old rules apply to the sum of the ticked matches, and the last tick stays" {
  set_time_limit(2m)
  tab = open_cleared()
  add_eastfield(tab)
  expect matches(tab) == ["Home 36 actions", "Away 37 actions"]
  expect_readings(tab, "73 actions recorded. 38 zones are", "A1 › H3 › shot", "1 in 200")
  expect tab.count(css("#by-match")) == 1
  tick(tab, "Away")
  for _ in 0..2 {
    stops = "A1 › B1 › D1 › E1 › G1 › H3 › shot"
    expect_readings(tab, "36 actions recorded. 40 zones are", stops, "1 in 420,000")
    expect matches(tab) == ["Home 36 actions", "(Away 37 actions)"]
    expect tab.is_disabled(role(:checkbox, "Home"))
    expect tab.count(css("#by-match")) == 0
    tab.reload()
  }
}

test "a warning names a ticked match that has no shots or turnovers, unless it's the only one" {
  set_time_limit(2m)
  tab = open_tab("/")
  add_eastfield(tab)
  paste_counts(tab, "A1,B1,50", name: "Friendly")
  expect text_of(tab, "#evidence").starts_with("123 actions")
  expect text_of(tab, ".shortfall")
    == "Friendly has no shots and no turnovers, so both rates will be too low."
  expect not tab.has_text(css("#evidence"), "typical rates")
  tick(tab, "Friendly")
  expect text_of(tab, ".shortfall") == ""
  for name in ["Friendly", "Home", "Away"] { tick(tab, name) }
  expect text_of(tab, ".shortfall") == ""
  expect text_of(tab, "#evidence")
    .contains("No shots were given, so typical rates are assumed. No turnovers were given")
}

test "matches whose counts are each as large as can be add up exactly" {
  tab = open_tab("/")
  for _ in 0..2 { paste_counts(tab, "A3,B2,4294967295") }
  expect text_of(tab, "#evidence").starts_with("8,589,934,590 actions")
  tab.type("Weight of Match 1", "×3")
  tab.reload()
  expect matches(tab) == ["Match 1 4,294,967,295 actions ×3", "Match 2 4,294,967,295 actions"]
}

test "a tick is a change of opponent, which stops the assistant" {
  tab = open_cleared()
  add_eastfield(tab)
  tab.click("Concede less")
  tick(tab, "Away")
  wait(3s)
  expect efforts(tab)[0] == "1 of 24"
}

test "one shot in any ticked match ends the typical rate of shots" {
  set_time_limit(2m)
  passes = "A3,C1,360 C1,F1,300 F1,H3,200 H3,G3,100"
  losses = "A3,lost,40 C1,lost,60 F1,lost,100 H3,lost,80"
  tab = open_tab("/")
  paste_counts(tab, rows("{passes} {losses}"), team: "Rovers", name: "One")
  expect goals(tab) == "2.95 → 2.35"
  paste_counts(tab, "H3,goal,1", name: "Two")
  expect goals(tab) == "0.75 → 0.59"
  expect tab.texts(css(".shortfall")) == [
    "One has no shots, so the rate of shots will be too low.",
    "Two has no turnovers, so the rate of turnovers will be too low.",
  ]
}
