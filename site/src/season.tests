// The largest cases: a season in one file, and twenty teams that each have one.
import test_tabs { css, open_tab, wait }
import ./driver { begin_paste, matches, open_file, opponents, paint, painted, previewed, text_of }

with test_tabs

// Each match has 3,000 events, of which Riverside have 1,300 passes, 100 shots and 100 turnovers.
fn season() -> Text {
  var text = "match,team,type,x,y,end_x,end_y\n"
  for round in 1..=38 {
    for event in 0..3000 {
      side = if event % 2 == 0 { "Riverside" } else { "Club {round % 19}" }
      kind = if event < 200 { "shot" } else if event < 400 { "lost" } else { "pass" }
      points = [97, 89, 83, 79].map(cycle => "{(event * 7 + round) % cycle}.5").join(",")
      text.add("Round {round},{side},{kind},{points}\n")
    }
  }

  text
}

test "a file of 38 matches of 3,000 events loads as 38 matches" {
  set_time_limit(5m)
  tab = open_tab("/")
  tab.click("Paste counts")
  open_file(tab, season())
  tab.click("Remove it")
  expect tab.value("Counts") == ""
  tab.click("Put it back")
  expect tab.value("Team name") == "Riverside" and tab.count(css("textarea")) == 0
  expect previewed(tab)[0] == "Round 1 1300 100 100"
  expect text_of(tab, "#match-count") == "38 matches"
  tab.click("Use these counts")
  tab.reload()
  expect matches(tab) == List.filled_by(38, at => "Round {at + 1} 1,500 actions")
  wait(1s)
  expect tab.count(css("#by-match tbody tr:has(.best)")) == 38

  // The grid has nothing to work out again.
  tab.type("Weight of Round 38", "×3")
  expect matches(tab)[37] == "Round 38 1,500 actions ×3"
  expect tab.count(css("#by-match tbody tr:has(.best)")) == 38
}

// A match takes about the same room however many events it had.
test "twenty teams of 38 matches all come back after a reload, and painting goes on" {
  set_time_limit(5m)
  tab = open_tab("/")
  names = List.filled_by(20, at => "Team {at.zero_pad(2)}")
  for at, name in names {
    rounds = List.filled_by(38, round => "{name},Round {round},shot,90,50\n".repeat(at + 1))
    begin_paste(tab, "team,match,type,x,y,end_x,end_y\n{rounds.join("")}")
    tab.click("Use these counts")
  }

  tab.reload()
  expect opponents(tab)[3..] == names
  for at, name in names {
    tab.type("Opponent", name)
    expect text_of(tab, "#evidence").starts_with("{38 * (at + 1)} actions")
  }

  paint(tab, "Screen", "H5")
  tab.reload()
  expect painted(tab, "screen").ends_with("H5")
}
