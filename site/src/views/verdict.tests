import test_tabs
import ../driver { open_cleared, paint, text_of }

with test_tabs

test "an empty plan prevents nothing, and opens no space" {
  tab = open_cleared()
  expect text_of(tab, ".headline") == "0% of the danger prevented"
  expect tab.is_visible("No zone sees more of the ball than it would unpainted.")
}

test "a press with nobody behind it adds danger, and names the space" {
  tab = open_cleared()
  paint(tab, "Press", "G3 G3 G3")
  expect text_of(tab, ".headline").ends_with("more danger than unpainted")
  expect text_of(tab, "#spaces li").starts_with("H3 +")
}
