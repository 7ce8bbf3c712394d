import ./counts { Counts }
import ./fixtures { plan_from, plan_of, simple_opponent, zone }
import ./made_up
import ./opponent { Opponent }
import ./plan { Tactic }
import ./style

// By hand: A3 is touched once. With d and w for the touches in D3 and D1, each gets 0.4 from A3,
// 0.4 of w and 0.2 of d, so both are 1. From D3 the chance s of a shot is 0.4 + 0.2 s + 0.2 t,
// where t = 0.4 s + 0.4 t is that from elsewhere. So s is 0.6, and t is 0.4.
test "a small chain gives the answers that were worked out by hand" {
  found = Forecast(Chain(simple_opponent(:rigid), plan_of()))
  quality = style.shot_quality(zone("D3"))
  expect ["A3", "D3", "D1"].all(name => found.touches[zone(name)].is_near(1.0, 1e-9))
  expect ["A3", "D3", "D1"].all(name => found.wins[zone(name)].is_near(0.2, 1e-9))
  expect found.danger[zone("D3")].is_near(0.6 * quality, 1e-12)
  expect found.danger[zone("H5")].is_near(0.4 * quality, 1e-12)
  expect found.outcome.shot.is_near(0.4, 1e-9) and found.outcome.goal.is_near(0.4 * quality, 1e-12)
  expect found.outcome.won_in_their_half.is_near(0.6, 1e-9)
}

test "an interception is won where the screen is" {
  found = Forecast(Chain(simple_opponent(:rigid), plan_of(screen: "C3")))
  expect found.wins[zone("C3")].is_near(0.4 * 0.06, 1e-5) and found.touches[zone("C3")] == 0.0
}

// The plain way to get the same answers: move every possession on by one action, over and over.
fn play_out(chain: Chain, starts: [F64]) -> (F64, List<F64>) {
  var goal = 0.0, wins = List.filled(pitch.zone_count, 0.0), alive = starts.map(share => share)
  while alive.sum() > 1e-10 {
    var next = List.filled(pitch.zone_count, 0.0)
    for from, step in chain.steps {
      goal += alive[from] * F64(step.shot) / 1e6 * chain.shot_quality[from]
      wins[from] += alive[from] * F64(step.tackle) / 1e6
      for to in 0..pitch.zone_count {
        next[to] += alive[from] * F64(step.passes[to]) / 1e6
        wins[to] += alive[from] * F64(step.interceptions[to]) / 1e6
      }
    }

    alive = next
  }

  (goal, wins)
}

test "solving agrees with playing possessions out" (
  scouted: made_up.MadeUpTeam,
  reading: opponent.Reading,
  dabs: [(Zone, Tactic)],
  from: Zone,
) {
  chain = Chain(Opponent(made_up.scout(scouted, 1), reading), plan_from(dabs))
  found = Forecast(chain)
  (goal, wins) = play_out(chain, chain.starts)
  expect found.outcome.goal.is_near(goal, 1e-8)
  expect pitch.zones.all(place => found.wins[place].is_near(wins[place], 1e-8))

  (danger, _) = play_out(chain, pitch.zones.map(start => if start == from { 1.0 } else { 0.0 }))
  expect found.danger[from].is_near(danger, 1e-8)
}

fn expect_every_possession_ends(found: Forecast) {
  expect (found.wins.sum() + found.outcome.shot).is_near(1.0, 1e-6)
  expect found.danger.all(danger => 0.0 <= danger < 1.0)
}

test "every possession ends in a shot or a turnover" (
  rows: [(Zone, counts.Event, u32)],
  dabs: [(Zone, Tactic)],
) {
  var seen = Counts()
  for (from, event, times) in rows { _ = seen.record(from, event, times) }
  expect_every_possession_ends(Forecast(Chain(Opponent(seen, :sharp), plan_from(dabs))))
}

test "so does one of a team that was only ever seen to pass back and forth" {
  seen = fixtures.counts_of([
    ("A1", :pass(zone("B1")), u32.max_value()),
    ("B1", :pass(zone("A1")), u32.max_value()),
    ("H5", :loss, 1),
    ("H5", :shot, 1),
  ])
  expect_every_possession_ends(Forecast(Chain(Opponent(seen, :sharp), plan_of())))
}
