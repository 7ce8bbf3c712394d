import test_tabs { css, open_tab }
import ../driver { paint, text_of, zone }

with test_tabs

test "the card follows the pointer, and goes back to the ball" {
  tab = open_tab("/")
  tab.hover(zone("G1"))
  expect text_of(tab, "#zone-card .place") == "G1 Their left wing, at the edge of our box"
  tab.hover("Erase")
  expect text_of(tab, "#zone-card .place") == "A3 Center, by their goal line"
}

test "inspecting moves the route's start and shows the passes, but paints nothing" {
  tab = open_tab("/")
  expect tab.count(css("#fan")) == 0
  paint(tab, "Inspect", "H3")
  expect text_of(tab, "#route-stops") == "H3 › shot" and tab.count(css("#fan")) == 1
  expect tab.is_disabled("Undo")
}
