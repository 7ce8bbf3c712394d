// Every plan in a playbook, tried against one opponent.
import ./defense { Chain }
import ./forecast { Outcome }
import ./opponent { Opponent }
import ./plan { Plan }
import ./playbook { Entry }

pub data Trial { entry: Entry, outcome: Outcome }
pub type Comparison { pub readonly unpainted: Outcome, pub readonly trials: List<Trial> }

// No result is kept with a plan, so none can be left over from another opponent.
pub fn Comparison.new(team: Opponent, entries: [Entry]) -> Comparison {
  claim result.trials.size == entries.size
  claim every i, trial in result.trials {
    trial.entry == entries[i] and identical(trial.outcome, outcome_against(team, entries[i].plan))
  }

  trials = entries.map(entry => Trial { entry, outcome: outcome_against(team, entry.plan) })
  Comparison { unpainted: outcome_against(team, Plan(0)), trials }
}

pub fn outcome_against(team: Opponent, plan: Plan) -> Outcome {
  forecast.outcome_of(Chain(team, plan))
}
