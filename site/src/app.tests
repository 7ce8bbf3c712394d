import test_tabs { css, open_tab, role }

with test_tabs

test "the pitch has forty zones, and the tabs change what they show" {
  tab = open_tab("/")
  expect tab.count(css(".zone")) == 40
  expect tab.is_visible("The chance that we concede, once they have the ball in a zone.")
  tab.click("Clear")
  tab.click(role(:tab, "Prevented"))
  expect tab.texts(css("#zone-D3 .figure")) == ["0%"]
}
