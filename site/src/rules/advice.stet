// Suggests where the next point of effort does the most. It looks only one point ahead, so a plan
// that's built this way is good, but may not be the best.
import ./comparison { outcome_against }
import ./opponent { Opponent }
import ./pitch { Zone }
import ./plan { Plan, Tactic, max_points }

pub table Aim  | label: Str {
  concede_less | "Concede less"
  win_it_high  | "Win it high"
}

pub data Dab { zone: Zone, tactic: Tactic }

// Returns none if there's no effort left, or if no point would help.
pub fn best_dab(opponent: Opponent, plan: Plan, aim: Aim) -> Dab? {
  // So painting it spends one point of the budget, and changes none of the analyst's own paint.
  claim if result is some(dab) {
    plan.left() > 0
      and (plan.efforts[dab.zone] is none or 1 <= plan.points(dab.zone, dab.tactic) <= 2)
  }

  var best: Dab? = none, best_score = score(opponent, plan, aim)
  for dab in open_dabs(plan) {
    var tried = copy plan
    _ = tried.paint(dab.zone, dab.tactic)
    tried_score = score(opponent, tried, aim)
    if tried_score > best_score { (best, best_score) = (dab, tried_score) }
  }

  best
}

// Every point that can be added without changing what's already painted.
fn open_dabs(plan: Plan) -> List<Dab> {
  if plan.left() == 0 { return [] }
  dabs = pitch.zones.flat_map(zone => Tactic.all.map(tactic => Dab { zone, tactic }))
  dabs.filter(dab => plan.points_in(dab.zone) == plan.points(dab.zone, dab.tactic) < max_points)
}

fn score(opponent: Opponent, plan: Plan, aim: Aim) -> F64 {
  outcome = outcome_against(opponent, plan)
  match aim {
    :concede_less => -outcome.goal
    :win_it_high => outcome.won_in_their_half
  }
}
