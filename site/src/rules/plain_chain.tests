// A slow, plain version of what a plan does to the chain, written from the table of effects in
// README.md. It has its own copy of every number, and calls none of the code that it checks.
import ./chances { Chances }
import ./counts { Counts, Event }
import ./defense { Chain }
import ./fixtures { plan_from }
import ./made_up
import ./opponent { Opponent, Reading }
import ./pitch { Zone }
import ./plan { Plan, Tactic }
import ./style { Habit }

data PlainStep { passes: List<F64>, shot: F64, interceptions: List<F64>, tackle: F64 }

table strength(reading: Reading) -> F64 {
  :rigid    => 0.0
  :slow     => 0.5
  :sharp    => 1.0
  :ruthless => 2.0
}

table slack(column: Int) -> F64 {
  5    => 0.7
  6    => 0.4
  7    => 0.2
  else => 1.0
}

fn points(plan: Plan, zone: Int, tactic: Tactic) -> F64 {
  if plan.efforts[zone] is some(effort) and effort.tactic == tactic {
    F64(effort.points)
  } else {
    0.0
  }
}

fn exposed(plan: Plan, zone: Int) -> F64 {
  if zone % 8 == 0 { return 0.0 }
  max(points(plan, zone - 1, :press) - Tactic.all.sum(tactic => points(plan, zone, tactic)), 0.0)
}

// The zones that a pass crosses on its way.
fn crossed(from: Int, to: Int) -> List<Int> {
  (along, across) = (to % 8 - from % 8, to / 8 - from / 8)
  steps = max(along.abs(), across.abs())
  var zones = List<Int>()
  for step in 1..steps {
    column = (F64(along * step) / F64(steps)).round().to_int_clamped()
    lane = (F64(across * step) / F64(steps)).round().to_int_clamped()
    zones.push(from + lane * 8 + column)
  }

  zones
}

fn appeal(plan: Plan, reading: Reading, from: Int, to: Int) -> F64 {
  var guard = 0.12 * points(plan, to, :press) + 0.14 * points(plan, to, :screen)
  guard = (guard + 0.06 * points(plan, to, :stand_off)) * slack(to % 8) - 0.2 * exposed(plan, to)
  for zone in crossed(from, to) {
    guard += 0.14 * points(plan, zone, :screen) * slack(zone % 8)
  }

  forward = 0.72.pow(points(plan, from, :stand_off)) * 1.15.pow(exposed(plan, from))
  (-strength(reading) * guard).exp() * if to % 8 > from % 8 { forward } else { 1.0 }
}

fn plain_step(habit: Habit, reading: Reading, plan: Plan, from: Int) -> PlainStep {
  escapes_press = (0.86 + 0.1 * F64(from % 8) / 7.0).pow(points(plan, from, :press))
  loses = habit.loss * 0.9.pow(points(plan, from, :stand_off)) * 0.78.pow(exposed(plan, from))
  keeps = escapes_press * (1.0 - loses)
  shoots = habit.shot / (1.0 - habit.loss)
  appeals = List.filled_by(40, to => habit.passes[to] * appeal(plan, reading, from, to))
  var passes = List.filled(40, 0.0), interceptions = List.filled(40, 0.0)
  for to in 0..40 {
    var in_flight = keeps * (1.0 - shoots) * appeals[to] / appeals.sum()
    for zone in crossed(from, to) + [to] {
      gets_by = in_flight * (1.0 - 0.06 * slack(zone % 8)).pow(points(plan, zone, :screen))
      interceptions[zone] += in_flight - gets_by
      in_flight = gets_by
    }

    passes[to] = in_flight
  }

  PlainStep { passes, shot: keeps * shoots, interceptions, tackle: 1.0 - keeps }
}

fn plain_shot_quality(plan: Plan, zone: Int) -> F64 {
  meters = ((7.5 - F64(zone % 8)) * 105.0 / 8.0).hypot(F64(zone / 8 - 2) * 68.0 / 5.0)
  0.4 * (-meters / 11.0).exp() * 0.9.pow(points(plan, zone, :stand_off))
    * 1.12.pow(exposed(plan, zone))
}

// A chance is rounded down to a millionth, and the tackle gets what the other 81 lose by that.
fn expect_same_step(step: Chances, plain: PlainStep) {
  expect F64(step.shot).is_near(plain.shot * 1e6, 1.1)
  expect F64(step.tackle).is_near(plain.tackle * 1e6, 82.0)
  for zone in 0..40 {
    expect F64(step.passes[zone]).is_near(plain.passes[zone] * 1e6, 1.1)
    expect F64(step.interceptions[zone]).is_near(plain.interceptions[zone] * 1e6, 1.1)
  }
}

fn expect_same_chain(opponent: Opponent, plan: Plan) {
  chain = Chain(opponent, plan)
  expect chain.starts == opponent.starts
  for from in 0..40 {
    expect_same_step(
      chain.steps[from],
      plain_step(opponent.habits[from], opponent.reading, plan, from),
    )
    expect chain.shot_quality[from].is_near(plain_shot_quality(plan, from), 1e-12)
  }
}

// Generated plans may be sparse, so this puts every number to use on every run. Each zone takes its
// turn at the nine kinds of paint and at none, and the strides leave it exposed by 1, 2 or 3.
test "each tactic does what the plain version says, in every zone and with any points" {
  opponent = Opponent(Counts(), each(Reading.rigid, Reading.slow, Reading.sharp, Reading.ruthless))
  (turn, stride) = (each(0..10), each(1, 3, 7))
  var dabs = List<(Zone, Tactic)>()
  for zone in pitch.zones {
    kind = (turn + zone * stride) % 10
    for _ in 0..(kind + 2) / 3 { dabs.push((zone, Tactic.all[kind % 3])) }
  }

  expect_same_chain(opponent, plan_from(dabs))
}

test "so does any plan against a made-up team" (
  scouted: made_up.MadeUpTeam,
  reading: Reading,
  dabs: [(Zone, Tactic)],
) {
  expect_same_chain(Opponent(made_up.scout(scouted, 1), reading), plan_from(dabs))
}

test "so does any plan against any counts" (
  rows: [(Zone, Event, u32)],
  reading: Reading,
  dabs: [(Zone, Tactic)],
) {
  var seen = Counts()
  for (from, event, times) in rows { _ = seen.record(from, event, times) }
  expect_same_chain(Opponent(seen, reading), plan_from(dabs))
}
