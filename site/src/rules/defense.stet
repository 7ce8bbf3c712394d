// How a plan changes what the opponent does. This builds the Markov chain, whose states are the
// zones, and in which a shot or a turnover ends the possession.
import ./chances { Chances, Portion, Portions, divide_among, part_of, whole_play }
import ./opponent { Opponent }
import ./pitch { Zone }
import ./plan { Plan, Tactic }
import ./style { Habit }

// Each of these is the effect of one point of effort.
const press_wins_at_their_end = 0.14
const press_wins_at_our_end = 0.04
const screen_cuts_out = 0.06
const standing_off = Pressure { losses: 0.9, forward_passes: 0.72, shot_quality: 0.9 }
const space_behind_press = Pressure { losses: 0.78, forward_passes: 1.15, shot_quality: 1.12 }

// How much a point puts a passer off a zone. Space behind a press draws them in.
table guard_per_point(tactic: Tactic) -> F64 {
  :press     => 0.12
  :screen    => 0.14
  :stand_off => 0.06
}

const lure_of_space = 0.2

// Near our goal the passes are guarded already, so a screen there adds less, and puts them off
// less.
const slack_by_column = [1.0, 1.0, 1.0, 1.0, 1.0, 0.7, 0.4, 0.2]

// Factors on what the player on the ball would otherwise do.
data Pressure { losses: F64, forward_passes: F64, shot_quality: F64 }

// Each list has an entry for each zone.
pub data Chain { steps: List<Chances>, shot_quality: List<F64>, starts: List<F64> }

pub fn Chain.new(opponent: Opponent, plan: Plan) -> Chain {
  covers = pitch.zones.map(zone => cover_of(plan, zone, opponent.reading.strength))
  Chain {
    steps: pitch.zones.map(zone => Chances(share_out(opponent.habits[zone], zone, covers))),
    shot_quality: pitch.zones.map(
      zone => style.shot_quality(zone) * covers[zone].on_ball.shot_quality
    ),
    starts: opponent.starts,
  }
}

// The chance that the very next action in a zone is a goal.
pub fn Chain.goal_chance(self, zone: Zone) -> F64 {
  chances.fraction(@steps[zone].shot) * @shot_quality[zone]
}

// Pressers step out of the zone behind them, toward our goal. Each point that's painted there
// covers for one of theirs.
pub fn exposure(plan: Plan, zone: Zone) -> Int {
  in_front = pitch.zone_at(pitch.column(zone) - 1, pitch.lane(zone)) else return 0
  max(plan.points(in_front, :press) - plan.points_in(zone), 0)
}

// All that a plan does in one zone.
data Cover {
  // The chance that our press wins the ball before its carrier can act.
  press_wins: F64,
  on_ball: Pressure,
  // The chance that a pass into or across the zone gets by our screen.
  lets_by: F64,
  // Factors on the appeal of a pass that ends in the zone, and of one that crosses it.
  appeal_into: F64,
  appeal_across: F64,
}

fn cover_of(plan: Plan, zone: Zone, reading: F64) -> Cover {
  exposed = exposure(plan, zone)
  slack = slack_by_column[pitch.column(zone)]
  screens = plan.points(zone, :screen)
  guard = Tactic.all.sum(tactic => guard_per_point(tactic) * F64(plan.points(zone, tactic)))
  Cover {
    press_wins: 1.0 - (1.0 - press_wins_per_point(zone)).powi(plan.points(zone, :press)),
    on_ball: pressure_on_ball(plan.points(zone, :stand_off), exposed),
    lets_by: (1.0 - slack * screen_cuts_out).powi(screens),
    appeal_into: (reading * (lure_of_space * F64(exposed) - slack * guard)).exp(),
    appeal_across: (-reading * slack * guard_per_point(:screen) * F64(screens)).exp(),
  }
}

// A press surprises them most near their own goal. Near ours, they're under pressure already.
fn press_wins_per_point(zone: Zone) -> F64 {
  depth = F64(pitch.column(zone)) / F64(pitch.columns - 1)
  press_wins_at_their_end + (press_wins_at_our_end - press_wins_at_their_end) * depth
}

fn pressure_on_ball(stood_off: Int, exposed: Int) -> Pressure {
  (held, freed) = (standing_off, space_behind_press)
  Pressure {
    losses: held.losses.powi(stood_off) * freed.losses.powi(exposed),
    forward_passes: held.forward_passes.powi(stood_off) * freed.forward_passes.powi(exposed),
    shot_quality: held.shot_quality.powi(stood_off) * freed.shot_quality.powi(exposed),
  }
}

// Floats say how large a part each outcome takes, but the parts are whole numbers. That lets the
// prover see that they make up the whole play, which Chances requires.
fn share_out(habit: Habit, from: Zone, covers: [Cover]) -> Portions {
  here = covers[from]
  lost = here.press_wins + (1.0 - here.press_wins) * habit.loss * here.on_ball.losses
  tackle = max(part_of(whole_play, lost), 1)
  kept = whole_play - tackle

  // Whenever they keep the ball, they shoot as often as they always do, and otherwise pass.
  shot = part_of(kept, habit.shot / (habit.shot + habit.passes.sum()))
  appeals = pitch.zones.map(to => habit.passes[to] * pass_appeal(from, to, covers))
  var passes = divide_among(kept - shot, appeals)
  interceptions = intercept(edit passes, from, covers)
  Portions { passes, shot, interceptions, tackle }
}

fn pass_appeal(from: Zone, to: Zone, covers: [Cover]) -> F64 {
  var appeal = covers[to].appeal_into
  if pitch.column(to) > pitch.column(from) { appeal *= covers[from].on_ball.forward_passes }
  for crossed in pitch.between(from, to) { appeal *= covers[crossed].appeal_across }
  appeal
}

// Runs each pass by the screens on its way, and returns how much is cut out in each zone.
fn intercept(edit passes: List<Portion>, from: Zone, covers: [Cover]) -> List<Portion> {
  proved require passes.size == pitch.zone_count and passes.sum() <= whole_play
  claim passes.size == pitch.zone_count and result.size == pitch.zone_count
  claim passes.sum() + result.sum() == old passes.sum()

  // A screen never completes a pass that wasn't played.
  claim every to: Zone { passes[to] <= old passes[to] }

  var cut_out: List<Portion> = List.filled(pitch.zone_count, 0)
  for to in pitch.zones {
    for zone in pitch.between(from, to) + [to] {
      gets_by = part_of(passes[to], covers[zone].lets_by)
      cut_out[zone] += passes[to] - gets_by
      passes[to] = gets_by
    }
  }

  cut_out
}
