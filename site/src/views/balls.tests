import test_tabs { css, open_tab, wait }
import ../driver { text_of }

with test_tabs

test "balls run until they're stopped, and the tally starts over with another plan" {
  tab = open_tab("/")
  tab.set_frame_rate(10)
  tab.click("Watch them play")
  wait(5s)
  expect tab.count(css(".moving-ball")) > 3
  expect not text_of(tab, "#tally").starts_with("0 won")
  tab.click("Clear")
  expect text_of(tab, "#tally") == "0 won · 0 missed · 0 scored"
  tab.click("Stop")
  expect tab.count(css(".moving-ball")) == 0 and tab.count(css("#tally")) == 0
}
