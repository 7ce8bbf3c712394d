// Plays the chain out at random, one action at a time, for the balls that run over the pitch.
import random
import ./chances
import ./defense { Chain }
import ./pitch { Zone }

pub type Action = pass(to: Zone) | turnover(at: Zone) | miss | goal

pub fn draw_start(chain: Chain, edit rng: random.Rng) -> Zone {
  rng.weighted(chain.starts) else panic("no possession ever starts")
}

pub fn draw_action(chain: Chain, from: Zone, edit rng: random.Rng) -> Action {
  // Nothing is ever played that the chain gives no chance.
  spec next = chain.steps[from]
  claim match result {
    :pass(to) => next.passes[to] > 0
    :turnover(at) => at == from or next.interceptions[at] > 0
    :miss | :goal => next.shot > 0
  }

  step = chain.steps[from]
  var roll = rng.below(chances.certain)
  for zone in 0..pitch.zone_count {
    invariant 0
      <= roll
      < chances.certain - step.passes[..zone].sum() - step.interceptions[..zone].sum()

    roll -= step.passes[zone]
    if roll < 0 { return :pass(zone) }
    roll -= step.interceptions[zone]
    if roll < 0 { return :turnover(zone) }
  }

  if roll < step.tackle { return :turnover(from) }
  if rng.chance(chain.shot_quality[from]) { :goal } else { :miss }
}
