import test_tabs { BrowserTab, css, open_tab, wait }
import ../driver { open_cleared, paint, paste_counts, text_of }

with test_tabs

test "balls run until they're stopped, and the tally starts over with another plan" {
  tab = open_tab("/")
  tab.set_frame_rate(10)
  tab.click("Watch them play")
  wait(5s)
  expect tab.count(css(".moving-ball")) > 3
  expect not text_of(tab, "#tally").starts_with("0 won")
  tab.click("Clear")
  expect text_of(tab, "#tally") == "0 won · 0 missed · 0 scored"
  tab.click("Stop")
  expect tab.count(css(".moving-ball")) == 0 and tab.count(css("#tally")) == 0
}

test "a team that always loses the ball is tallied as that" {
  tab = open_tab("/")
  paste_counts(tab, "start,A3,1000000\nA3,lost,1000000\nH3,shot,1")
  tab.set_frame_rate(10)
  tab.click("Watch them play")
  wait(3s)
  counts = tab.texts(css("#tally b"))
  expect counts[0] != "0" and counts[1..] == ["0", "0"]
  expect tab.count(css(".ripple.won")) == tab.count(css(".ripple")) > 0
}

// Won, missed and scored, after they've been watched for a while.
fn tally_after(tab: BrowserTab, time: Duration) -> List<Int> {
  wait(time)
  tab.texts(css("#tally b")).map(count => count.to_int() else panic("that's no number"))
}

// They shoot at once from H3, where 22% go in. Three points of press there win 12% of the balls.
test "the balls meet the plan on the board, and the tally starts over with another opponent" {
  set_time_limit(2m)
  tab = open_cleared()
  paste_counts(tab, "start,H3,1000000\nH3,shot,1000000\nA1,lost,1")
  tab.set_frame_rate(10)
  tab.press("w")
  unpainted = tally_after(tab, 8s)
  expect unpainted[0] == 0 and unpainted[1] > unpainted[2] > 0
  paint(tab, "Press", "H3 H3 H3")
  expect tally_after(tab, 8s)[0] > 0
  tab.click("Never")
  expect text_of(tab, "#tally") == "0 won · 0 missed · 0 scored"
}

test "a shot by the last opponent isn't tallied against the next" {
  tab = open_cleared()
  paste_counts(tab, "start,H3,1000000\nH3,shot,1000000\nA1,lost,1")
  tab.set_frame_rate(10)
  tab.press("w")
  wait(2s)
  tab.click("Paste counts")
  tab.type("Counts", "start,A3,1000000\nA3,lost,1000000\nH3,shot,1")
  tab.type("Team name", "Rovers")
  tab.click("Use these counts")
  tally = tally_after(tab, 2s)
  expect tally[0] > 0 and tally[1..] == [0, 0]
}
