// Ways of playing, as formulas. They're behind the made-up opponents, and the typical style fills
// the gaps in any opponent's record. The numbers are plausible, and aren't fitted to real matches.
import ./pitch { Zone }

pub data Style {
  // Passes of more than this many meters quickly become rare.
  reach: F64 = 21.0,
  // Each column that a pass gains multiplies its appeal by this.
  directness: F64 = 1.45,
  lane_appeal: [F64; pitch.lanes] = [1.1, 1.0, 0.9, 1.0, 1.1],
  // These two multiply how often the team crosses, and how often it gives the ball away.
  crossing: F64 = 4.0,
  looseness: F64 = 1.0,
}

pub const typical = Style {}

// What a team does with the ball in one zone when it meets no special effort. The shares add up to
// one.
pub data Habit { passes: List<F64>, shot: F64, loss: F64 }

// These have an entry for each column. The ball is harder to keep near our goal, and to find there.
const loss_by_column = [0.08, 0.1, 0.12, 0.14, 0.16, 0.2, 0.26, 0.3]
const room_by_column = [0.8, 1.0, 1.0, 1.0, 0.9, 0.75, 0.55, 0.33]
const starts_by_column = [3.0, 4.0, 3.5, 2.5, 1.5, 0.7, 0.25, 0.05]

const shortest_pass = 12.0

pub fn Style.habit(self, zone: Zone) -> Habit {
  loss = loss_by_column[pitch.column(zone)] * @looseness
  shot = (1.0 - loss) * urge_to_shoot(zone)
  appeals = pitch.zones.map(to => @pass_appeal(zone, to))
  Habit { passes: scaled_to(1.0 - loss - shot, appeals), shot, loss }
}

fn Style.pass_appeal(self, from: Zone, to: Zone) -> F64 {
  meters = max(pitch.center(from).distance(pitch.center(to)), shortest_pass)
  progress = @directness.powi(pitch.column(to) - pitch.column(from))
  room = room_by_column[pitch.column(to)] * @lane_appeal[pitch.lane(to)]
  (-(meters / @reach).powi(2)).exp() * progress * room
    * if is_cross(from, to) { @crossing } else { 1.0 }
}

fn is_cross(from: Zone, to: Zone) -> Bool {
  pitch.lane(from) is 0 | 4
    and pitch.column(from) >= 6
    and pitch.lane(to) == 2
    and pitch.column(to) >= 6
}

fn meters_to_goal(zone: Zone) -> F64 { pitch.center(zone).distance(pitch.our_goal) }

fn urge_to_shoot(zone: Zone) -> F64 { 0.8 * (-(meters_to_goal(zone) / 20.0).powi(2)).exp() }

// The chance that a shot from a zone goes in, when it meets no special effort.
pub fn shot_quality(zone: Zone) -> F64 { 0.4 * (-meters_to_goal(zone) / 11.0).exp() }

// The share of possessions that begin in each zone. Goal kicks add to one of them.
pub fn Style.starts(self) -> List<F64> {
  amounts = pitch.zones.map(zone => {
    goal_kicks = if zone == pitch.goal_kick_zone { 10.0 } else { 0.0 }
    starts_by_column[pitch.column(zone)] * @lane_appeal[pitch.lane(zone)] + goal_kicks
  })

  scaled_to(1.0, amounts)
}

// Scales amounts, of which one at least is above zero, so that they add up to the total.
pub fn scaled_to(total: F64, amounts: [F64]) -> List<F64> {
  factor = total / amounts.sum()
  amounts.map(amount => amount * factor)
}
