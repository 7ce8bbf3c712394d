import test_tabs { BrowserTab, css }
import ../driver { open_cleared, paint, paste_counts, route_stops, text_of }

with test_tabs

// The route from A1 and its odds, without the marks of uncertain zones.
fn route_from_a1(tab: BrowserTab) -> (Text, Text) {
  paint(tab, "Inspect", "A1")
  (route_stops(tab), text_of(tab, "#route-odds").replace("?", ""))
}

fn odds(one_in: Str, unpainted_stops: Str) -> Text {
  "The odds of these very passes and a goal are 1 in {one_in}. With nothing painted, it's {unpainted_stops}, at 1 in {one_in}."
}

test "Northgate's route from A1 isn't the ball to H4 that they played once" {
  tab = open_cleared()
  tab.type("Opponent", "Northgate Athletic")
  expect route_from_a1(tab) == ("A1 › D1 › H2 › shot", odds("11,000", "A1 D1 H2"))
  expect tab.texts(css("#outcome strong"))[0] == "1.06"
}

test "a long ball is part of a route once it has been seen twice" {
  (times, stops, one_in) = each((1, "A1 B1 D1 E1 G1 H3", "360,000"), (2, "A1 H3", "200"))
  tab = open_cleared()
  paste_counts(tab, "A1,B1,28\nA1,lost,3\nH3,shot,20\nH3,lost,20\nA1,H3,{times}")
  expect route_from_a1(tab) == ("{stops.replace(" ", " › ")} › shot", odds(one_in, stops))
}
