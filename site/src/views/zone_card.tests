import test_tabs { css, open_tab }
import ../driver { open_cleared, paint, paste_counts, text_of, zone }

with test_tabs

test "the card follows the pointer, and goes back to the ball" {
  tab = open_tab("/")
  tab.hover(zone("G1"))
  expect text_of(tab, "#zone-card .place") == "G1 Their left wing, at the edge of our box"
  tab.hover("Erase")
  expect text_of(tab, "#zone-card .place") == "A3 Center, by their goal line"
}

test "inspecting moves the route's start and shows the passes, but paints nothing" {
  tab = open_tab("/")
  expect tab.count(css("#fan")) == 0
  paint(tab, "Inspect", "H3")
  expect text_of(tab, "#route-stops") == "H3 › shot" and tab.count(css("#fan")) == 1
  expect tab.is_disabled("Undo")
}

// A point of press in A3 leaves 0.86 of each pass: 8.6%, 1.72% and 1.38%. An arrow is 0.12 wide,
// and 0.05 more for each percent.
test "a zone's passes are drawn as they're played against the plan, if they're at least 1.5%" {
  tab = open_cleared()
  paste_counts(tab, "A3,D1,100000\nA3,D3,20000\nA3,D5,16000\nA3,lost,864000\nH3,shot,1")
  paint(tab, "Press", "A3")
  paint(tab, "Inspect", "A3")
  expect tab.count(css("#fan path")) == 2
  for (to, width) in [("D1", 0.55), ("D3", 0.206)] {
    drawn = tab.attribute(css("#fan [data-to={to}]"), "stroke-width") else ""
    expect drawn.to_float() is some(number) and number.is_near(width, 1e-3)
  }
}
