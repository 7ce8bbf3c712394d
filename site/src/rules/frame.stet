// The coordinates that a sheet of events uses, and the zones that they fall in.
import ./pitch { Point, Zone, columns, lanes }

pub table Scale | length: Int | width: Int {
  percent       | 100         | 100
  meters        | 105         | 68
  yards         | 120         | 80
}

pub type Side = left | right

// They attack toward higher x, and y starts at this side of theirs.
pub data Frame { scale: Scale = :percent, side: Side = :left }

pub fn Scale.label(self) -> Text { "{@length} × {@width}" }

// A point on a line belongs to the later column, or the higher-numbered lane.
pub fn Frame.zone_of(self, point: Point) -> Zone? {
  (length, width) = (@scale.length, @scale.width)
  if not (0.0 <= point.x <= F64(length) and 0.0 <= point.y <= F64(width)) { return none }
  var column = 0, lane = 0
  for line in 1..columns {
    if point.x >= line_at(line, columns, length) { column = line }
  }

  for line in 1..lanes {
    is_past = match @side {
      :left => point.y >= line_at(line, lanes, width)
      :right => point.y <= line_at(lanes - line, lanes, width)
    }

    if is_past { lane = line }
  }

  pitch.zone_at(column, lane)
}

// This rounds just once, so it's the very float that the line's decimal, such as 40.8, is read as.
// Scaling the point instead would put some that are on a line just short of it.
fn line_at(line: Int, parts: Int, whole: Int) -> F64 { F64(line * whole) / F64(parts) }
