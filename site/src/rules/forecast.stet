// Follows possessions through the chain to their ends. The answers are solved for, not sampled.
import ./chances { fraction }
import ./defense { Chain }
import ./linear
import ./pitch { Zone }

// How a possession ends, as chances.
pub data Outcome { goal: F64, shot: F64, won_in_their_half: F64 }

// Each list has an entry for each zone.
pub data Forecast {
  chain: Chain,
  // The chance that we concede, once they have the ball there.
  danger: List<F64>,
  // How many times they have the ball there, in an average possession.
  touches: List<F64>,
  // The chance that a possession ends with our winning the ball there.
  wins: List<F64>,
  outcome: Outcome,
}

pub fn Forecast.new(take chain: Chain) -> Forecast {
  goal_chances = pitch.zones.map(zone => chain.goal_chance(zone))
  danger = linear.solve(goal_chances, (from, to) => fraction(chain.steps[from].passes[to]))
  touches = expected_touches(chain)
  wins = expected_wins(chain, touches)
  outcome = add_up(chain, touches, wins)
  Forecast { chain, danger, touches, wins, outcome }
}

// This is quicker than a whole Forecast, since it leaves out the danger in each zone.
pub fn outcome_of(chain: Chain) -> Outcome {
  touches = expected_touches(chain)
  add_up(chain, touches, expected_wins(chain, touches))
}

fn add_up(chain: Chain, touches: [F64], wins: [F64]) -> Outcome {
  Outcome {
    goal: pitch.zones.sum(zone => touches[zone] * chain.goal_chance(zone)),
    shot: pitch.zones.sum(zone => touches[zone] * fraction(chain.steps[zone].shot)),
    won_in_their_half: pitch.zones.filter(pitch.is_in_their_half).sum(zone => wins[zone]),
  }
}

fn expected_touches(chain: Chain) -> List<F64> {
  linear.solve(chain.starts, (to, from) => fraction(chain.steps[from].passes[to]))
}

fn expected_wins(chain: Chain, touches: [F64]) -> List<F64> {
  pitch.zones.map(zone => {
    intercepted =
      pitch.zones.sum(from => touches[from] * fraction(chain.steps[from].interceptions[zone]))
    touches[zone] * fraction(chain.steps[zone].tackle) + intercepted
  })
}
