import ./fixtures { plan_from, plan_of, simple_opponent, zone }
import ./made_up
import ./opponent { Reading }
import ./pitch { Zone }
import ./plan { Tactic }

fn entries_of(plans: [Plan]) -> List<Entry> { plans.map(plan => Entry { name: "Plan", plan }) }

// By hand: unpainted, 0.4 of possessions end in a shot from D3. Each point of press in A3 leaves
// 0.86 of them, and the space behind it is in B3, where they never pass.
test "each plan is measured against nothing painted, and not against another plan" {
  plans = [plan_of(press: "A3 A3"), plan_of(press: "A3"), plan_of(press: "C3 C3 C3")]
  compared = Comparison(simple_opponent(:rigid), entries_of(plans))
  expect compared.unpainted.shot.is_near(0.4, 1e-9)
  expect compared.trials[0].prevented.is_near(1.0 - 0.86 * 0.86, 1e-5)
  expect compared.trials[1].prevented.is_near(0.14, 1e-5)
  expect compared.trials[2].prevented < -0.4
}

test "a blank plan prevents nothing, and a plan's place and budget don't change its result" (
  scouted: made_up.MadeUpTeam,
  reading: Reading,
  dabs: [(Zone, Tactic)],
  budget: plan.Budget,
) {
  var tight = plan_from(dabs)
  expect tight.set_budget(tight.spent())
  opponent = Opponent(made_up.scout(scouted, 1), reading)
  trials = Comparison(opponent, entries_of([plan_from(dabs), Plan(budget), tight])).trials
  expect trials[1].prevented == 0.0
  expect (trials[0].outcome, trials[0].prevented) == (trials[2].outcome, trials[2].prevented)
}

test "against a team that never shoots, there's nothing to prevent" {
  var opponent = simple_opponent(:rigid)
  opponent.habits[zone("D3")] = opponent.habits[zone("A3")]
  expect Comparison(opponent, entries_of([plan_of(press: "A3")])).trials[0].prevented == 0.0
}
