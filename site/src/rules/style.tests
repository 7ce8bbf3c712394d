// The typical team fills the gaps in every opponent's record, so its numbers reach every figure.
// These answers were worked out apart from this code, and are rounded to parts in a thousand.
import ./fixtures { zone }

fn in_thousand(shares: [F64]) -> List<Int> {
  shares.map(share => (share * 1000.0).round().to_int_clamped())
}

test "a typical team loses the ball more, and shoots more, as it nears our goal" {
  center = pitch.zones.filter(at => pitch.lane(at) == 2).map(at => typical.habit(at))
  expect in_thousand(center.map(habit => habit.loss)) == [80, 100, 120, 140, 160, 200, 260, 300]
  expect in_thousand(center.map(habit => habit.shot)) == [0, 0, 0, 0, 3, 43, 225, 503]
}

test "from midfield it passes short and forward, and to both wings alike" {
  expect in_thousand(typical.habit(zone("D3")).passes) == [
    0, 2, 11, 25, 22, 8, 1, 0,
    1, 8, 37, 78, 69, 26, 4, 0,
    1, 11, 50, 77, 95, 35, 5, 0,
    1, 8, 37, 78, 69, 26, 4, 0,
    0, 2, 11, 25, 22, 8, 1, 0,
  ]
}

test "from either wing by our box, it crosses to G3 and H3" {
  passes = typical.habit(zone(each("G1", "G5"))).passes
  expect in_thousand(["F3", "G3", "H3"].map(name => passes[zone(name)])) == [15, 91, 54]
}

test "its possessions start mostly in its own half, and most of all with a goal kick" {
  starts = in_thousand(typical.starts())
  expect starts[..8] == [37, 49, 43, 31, 19, 9, 3, 1] and starts[zone("A3")] == 143
}
