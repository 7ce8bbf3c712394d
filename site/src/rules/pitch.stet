// The pitch, as a grid of zones. The opponent attacks from column A toward our goal behind column
// H, so lane 1, along the top, is their left wing.

pub const columns = 8
pub const lanes = 5
pub const zone_count = columns * lanes

// These are in meters.
pub const length = 105.0
pub const width = 68.0
pub const zone_length: F64 = length / F64(columns)
pub const zone_width: F64 = width / F64(lanes)

pub type Zone = Int where 0 <= it < zone_count
pub data Point { x: F64, y: F64 }

pub const zones: List<Zone> = List.filled_by(zone_count, index => Zone(index))
pub const goal_kick_zone: Zone = 2 * columns
pub const our_goal = Point { x: length, y: width / 2.0 }

const column_letters = "ABCDEFGH"

pub fn column(zone: Zone) -> Int { zone % columns }
pub fn lane(zone: Zone) -> Int { zone / columns }
pub fn is_in_their_half(zone: Zone) -> Bool { column(zone) < columns / 2 }

// Returns none for a place that's off the pitch.
pub fn zone_at(in_column: Int, in_lane: Int) -> Zone? {
  claim (result is not none) == (0 <= in_column < columns and 0 <= in_lane < lanes)
  claim if result is some(zone) { column(zone) == in_column and lane(zone) == in_lane }

  if not (0 <= in_column < columns and 0 <= in_lane < lanes) { return none }
  in_lane * columns + in_column
}

pub fn zone_under(point: Point) -> Zone? {
  in_column = try (point.x / zone_length).floor().to_int()
  in_lane = try (point.y / zone_width).floor().to_int()
  zone_at(in_column, in_lane)
}

pub fn center(zone: Zone) -> Point {
  Point { x: (F64(column(zone)) + 0.5) * zone_length, y: (F64(lane(zone)) + 0.5) * zone_width }
}

pub fn Point.distance(self, other: Point) -> F64 { (other.x - @x).hypot(other.y - @y) }

pub fn Point.toward(self, other: Point, fraction: F64) -> Point {
  Point { x: @x + (other.x - @x) * fraction, y: @y + (other.y - @y) * fraction }
}

// The zones on a straight line between two others, in order and without the two ends.
pub fn between(from: Zone, to: Zone) -> List<Zone> {
  (along, across) = (column(to) - column(from), lane(to) - lane(from))
  steps = max(along.abs(), across.abs())
  var crossed = List<Zone>()
  for step in 1..steps {
    in_column = column(from) + divide_to_nearest(along * step, steps)
    in_lane = lane(from) + divide_to_nearest(across * step, steps)
    crossed.push(zone_at(in_column, in_lane) else panic("a line left the pitch"))
  }

  crossed
}

// A half rounds away from zero, so that the two wings are treated alike.
fn divide_to_nearest(amount: Int, divisor: Int) -> Int {
  (2 * amount + if amount < 0 { -divisor } else { divisor }) / (2 * divisor)
}

pub fn column_letter(in_column: Int) -> Text { "{Char(column_letters[in_column])}" }

// A zone is named like a chess square, from A1 to H5.
pub fn name(zone: Zone) -> Text { "{column_letter(column(zone))}{lane(zone) + 1}" }

pub fn named(text: Str) -> Zone? {
  if text.size != 2 { return none }
  in_column = try column_letters.find(text.upper_ascii()[0])
  zone_at(in_column, try text[1].to_digit(10) - 1)
}

// Where a zone is, in a coach's words.
pub fn describe(zone: Zone) -> Text {
  "{describe_lane(lane(zone))}, {describe_depth(column(zone))}"
}

table describe_lane(in_lane: Int) -> Str {
  0    => "Their left wing"
  1    => "Their left channel"
  2    => "Center"
  3    => "Their right channel"
  else => "Their right wing"
}

table describe_depth(in_column: Int) -> Str {
  0     => "by their goal line"
  1..=2 => "in their build-up"
  3..=4 => "in midfield"
  5     => "in our half"
  6     => "at the edge of our box"
  else  => "by our goal line"
}
