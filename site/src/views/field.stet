// The grass, its markings and the heat on it. These are drawn inside an <svg> that's in meters.
import ../rules/heat_map { Cell }
import ../rules/pitch { Zone, zone_length, zone_width }

pub const view_box = "0 0 105 68"

pub fn left_of(zone: Zone) -> F64 { F64(pitch.column(zone)) * zone_length }
pub fn top_of(zone: Zone) -> F64 { F64(pitch.lane(zone)) * zone_width }

pub view Markings() {
  <g class="markings">
    <path d="M 52.5 0 V 68"/>
    <circle cx="52.5" cy="34" r="9.15"/>
    <PenaltyArea/>
    <g transform="rotate(180 52.5 34)"><PenaltyArea/></g>
  </g>
}

view PenaltyArea() {
  <path d="M 0 13.85 h 16.5 v 40.3 H 0 M 0 24.85 h 5.5 v 18.3 H 0 M 11 34 h 0.01"/>
  <path d="M 16.5 26.7 a 9.15 9.15 0 0 1 0 14.6 M 1 0 a 1 1 0 0 1 -1 1 M 0 67 a 1 1 0 0 1 1 1"/>
}

pub view Heat(cells: [Cell]) {
  <g class="heat">
    for zone in pitch.zones {
      color = color_of(cells[zone].shade)
      <rect
        x={left_of(zone)}
        y={top_of(zone)}
        width={zone_length}
        height={zone_width}
        fill="rgb({color.0} {color.1} {color.2})"
      />
    }
  </g>
}

// The colors for evenly spaced shades from -1 to 1. What's good for us is cool, what's bad is hot,
// and the middle is bare grass.
const ramp: List<(F64, F64, F64)> = [
  (58, 140, 255), (36, 108, 220), (26, 86, 170), (20, 72, 112),
  (17, 62, 48),
  (78, 66, 48), (150, 62, 48), (216, 84, 46), (252, 160, 56),
]

pub fn color_of(shade: F64) -> (Int, Int, Int) {
  position = (shade + 1.0) / 2.0 * F64(ramp.size - 1)
  step = position.to_int_clamped(0, ramp.size - 2)
  (from, to, fraction) = (ramp[step], ramp[step + 1], position - F64(step))
  (mix(from.0, to.0, fraction), mix(from.1, to.1, fraction), mix(from.2, to.2, fraction))
}

fn mix(from: F64, to: F64, fraction: F64) -> Int {
  (from + (to - from) * fraction).round().to_int_clamped(0, 255)
}

expect color_of(-1.0) == (58, 140, 255) and color_of(1.0) == (252, 160, 56)
expect color_of(0.125) == (48, 64, 48)
