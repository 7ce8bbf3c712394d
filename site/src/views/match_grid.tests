import test_tabs { css, open_tab, role, wait }
import ../driver {
  compared, grid, left_match, open_with_left_and_right, paint, paste_counts, tallies, text_of,
}

with test_tabs

test "each plan meets each ticked match alone, and the best are marked and tallied" {
  set_time_limit(2m)
  tab = open_with_left_and_right()
  expect compared(tab) == "15% | 12%"
  expect grid(tab) == ["One 37 32%* 0%", "Two 37 0% 32%*", "Three 40 19%* 6%"]
  expect tallies(tab) == "Left Best in 2 of 3 | Right Best in 1 of 3"

  tab.click("Open Left")
  tab.click("Copy this plan")
  expect grid(tab)[0] == "One 37 32%* 0% 32%*"
  expect tallies(tab) == "Left Best in 2 of 3 | Right Best in 1 of 3 | Left 2 Best in 2 of 3"

  tab.click(role(:checkbox, "One"))
  expect compared(tab) == "3% | 26% | 3%"
  expect grid(tab) == ["Two 37 0% 32%* 0%", "Three 40 19%* 6% 19%*"]
  expect tallies(tab) == "Left Best in 1 of 2 | Right Best in 1 of 2 | Left 2 Best in 1 of 2"

  tab.click(role(:checkbox, "Two"))
  expect tab.count(css("#by-match")) == 0 and compared(tab) == "19% | 6% | 19%"
}

test "a figure that's out of date is never shown" {
  set_time_limit(2m)
  tab = open_with_left_and_right()
  before = grid(tab)
  paint(tab, "Screen", "F1")
  expect text_of(tab, "#by-match .share") == "32% | … | 0% | … | 19% | …"
  expect tallies(tab) == "Left Best in … of 3 | Right Best in … of 3"
  expect tab.count(css(".best")) == 0 and grid(tab) != before
  tab.click("Undo")
  expect grid(tab) == before
  tab.click("Never")
  expect tab.texts(css("#by-match .share")) == List.filled(6, "…") and grid(tab) != before
}

test "a made-up team has a row for each match that's scouted, and its figures are as they were" {
  tab = open_tab("/")
  six = grid(tab)
  expect six.size == 6 and text_of(tab, "#outcome dd").starts_with("1.23 → 1.02")
  tab.type("Matches scouted", "20")
  expect grid(tab).size == 20 and grid(tab)[..6] == six
  tab.type("Matches scouted", "1")
  expect grid(tab) == []
  expect six[0].replace("*", "")
    == "Match 1 {tab.count(css(".zone.uncertain"))} {compared(tab).replace(" | ", " ")}"
}

// A short window makes the page narrower.
test "on a laptop a long name takes two lines at most, and three plans still fit" {
  set_time_limit(2m)
  tab = open_tab("/")
  for name in ["Cup", "Northgate Athletic (H) round 1"] {
    paste_counts(tab, left_match, name: name)
  }

  for (width, height) in [(1440, 900), (1440, 700), (1280, 650)] {
    tab.resize(width, height)
    wait(1s)
    [short, long] = tab.bounding_boxes(css("#by-match .name")) else panic("there are two matches")
    expect long.height < 2.5 * short.height and tab.count(css("#by-match .tally")) == 3
    expect not tab.overflows_horizontally(css("#by-match > div"))
  }
}
