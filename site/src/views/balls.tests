import test_tabs { css, open_tab, wait }
import ../driver { paste_counts, text_of }

with test_tabs

test "balls run until they're stopped, and the tally starts over with another plan" {
  tab = open_tab("/")
  tab.set_frame_rate(10)
  tab.click("Watch them play")
  wait(5s)
  expect tab.count(css(".moving-ball")) > 3
  expect not text_of(tab, "#tally").starts_with("0 won")
  tab.click("Clear")
  expect text_of(tab, "#tally") == "0 won · 0 missed · 0 scored"
  tab.click("Stop")
  expect tab.count(css(".moving-ball")) == 0 and tab.count(css("#tally")) == 0
}

test "a team that always loses the ball is tallied as that" {
  tab = open_tab("/")
  paste_counts(tab, "start,A3,1000000\nA3,lost,1000000\nH3,shot,1")
  tab.set_frame_rate(10)
  tab.click("Watch them play")
  wait(3s)
  counts = tab.texts(css("#tally b"))
  expect counts[0] != "0" and counts[1..] == ["0", "0"]
  expect tab.count(css(".ripple.won")) == tab.count(css(".ripple")) > 0
}
