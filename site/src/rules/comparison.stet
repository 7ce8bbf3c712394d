// Every plan in a playbook, tried against one opponent.
import ./defense { Chain }
import ./forecast { Outcome }
import ./opponent { Opponent }
import ./plan { Plan }
import ./playbook { Entry }

// `prevented` is the share of the unpainted goals that the plan stops.
pub data Trial { entry: Entry, outcome: Outcome, prevented: F64 }
pub type Comparison { pub readonly unpainted: Outcome, pub readonly trials: List<Trial> }

// No result is kept with a plan, so none can be left over from another opponent.
pub fn Comparison.new(opponent: Opponent, entries: [Entry]) -> Comparison {
  spec baseline = outcome_against(opponent, Plan(0))
  claim identical(result.unpainted, baseline)
  claim result.trials.size == entries.size
  claim every i, trial in result.trials {
    trial.entry == entries[i]
      and identical(trial.outcome, outcome_against(opponent, entries[i].plan))
  }

  claim every trial in result.trials {
    identical(trial.prevented, share_prevented(baseline.goal, trial.outcome.goal))
  }

  unpainted = outcome_against(opponent, Plan(0))
  trials = entries.map(entry => {
    outcome = outcome_against(opponent, entry.plan)
    Trial { entry, outcome, prevented: share_prevented(unpainted.goal, outcome.goal) }
  })

  Comparison { unpainted, trials }
}

pub fn outcome_against(opponent: Opponent, plan: Plan) -> Outcome {
  forecast.outcome_of(Chain(opponent, plan))
}

// The share of the unpainted danger that a plan stops. It's below zero if the plan adds more.
pub fn share_prevented(unpainted: F64, planned: F64) -> F64 {
  // A plan never gets credit for danger that it added, or blame for danger that it stopped.
  claim if 0.0 < unpainted <= 1.0 and unpainted <= planned <= 1.0 { result <= 0.0 }
  claim if 0.0 <= planned <= unpainted <= 1.0 { 0.0 <= result <= 1.0 }

  // One that stops all the danger gets all the credit.
  claim if 0.0 < unpainted <= 1.0 and planned == 0.0 { result == 1.0 }

  if unpainted == 0.0 { 0.0 } else { 1.0 - planned / unpainted }
}
