import ./fixtures { zone }

expect name(0) == "A1" and name(7) == "H1" and name(39) == "H5"
expect name(goal_kick_zone) == "A3"
expect named("h3") == 23
expect describe(zone("G1")) == "Their left wing, at the edge of our box"

test "a zone is found again by its name and by its center" (any_zone: Zone) {
  expect named(name(any_zone)) == any_zone
  expect zone_under(center(any_zone)) == any_zone
}

test "other text names no zone" {
  expect named(each("", "A", "A0", "A6", "I1", "11", "AA", "A10", "é")) is none
}

test "a point off the pitch is in no zone" {
  expect zone_under(Point { x: -0.1, y: 10.0 }) is none
  expect zone_under(Point { x: 10.0, y: 68.1 }) is none
  expect zone_under(Point { x: F64.nan(), y: 10.0 }) is none
}

test "a line crosses the zones between its ends" {
  expect between(zone("A3"), zone("D3")).map(name) == ["B3", "C3"]
  expect between(zone("E5"), zone("B2")).map(name) == ["D4", "C3"]
  expect between(zone("A1"), zone("B2")).is_empty()
  expect between(zone("A1"), zone("A1")).is_empty()
}

test "a line is the same on either wing" (from: Zone, to: Zone) {
  expect between(fixtures.mirrored(from), fixtures.mirrored(to))
    == between(from, to).map(fixtures.mirrored)
}
