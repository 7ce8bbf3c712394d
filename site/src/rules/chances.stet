// What happens next when the opponent has the ball in a zone. Chances are whole millionths, so that
// they total exactly one, which floats wouldn't.
import ./pitch { zone_count }

pub const certain = 1_000_000

pub type Chance = Int where 0 <= it <= certain

// How likely something is, as against the other things that could happen.
pub type Weight = Int where 0 <= it <= 1_000_000_000

// A turnover is an interception in any zone, or the ball's loss in this one, here called a tackle.
pub type Chances {
  pub readonly passes: List<Chance>,
  pub readonly shot: Chance,
  pub readonly interceptions: List<Chance>,
  pub readonly tackle: Chance,
}
  claim @passes.size == zone_count and @interceptions.size == zone_count
  // The chances of a pass, a shot and a turnover total one.
  claim @passes.sum() + @shot + @interceptions.sum() + @tackle == certain
  // The ball can be lost in any zone, so no possession goes round forever.
  claim @tackle > 0

pub data Weights { passes: List<Weight>, shot: Weight, interceptions: List<Weight>, tackle: Weight }
  where passes.size == zone_count and interceptions.size == zone_count and tackle > 0

fn Weights.total(self) -> Int { @passes.sum() + @shot + @interceptions.sum() + @tackle }

// Gives each outcome its share of the weight, rounded down. What's left over goes to the tackle.
pub fn Chances.new(weights: Weights) -> Chances {
  spec whole = weights.passes.sum() + weights.shot + weights.interceptions.sum() + weights.tackle
  claim result.shot == weights.shot * certain / whole
  claim every zone in 0..zone_count {
    result.passes[zone] == weights.passes[zone] * certain / whole
      and result.interceptions[zone] == weights.interceptions[zone] * certain / whole
  }

  total = weights.total()
  passes = shares(weights.passes, total)
  shot = weights.shot * certain / total
  interceptions = shares(weights.interceptions, total)
  Chances {
    passes,
    shot,
    interceptions,
    tackle: certain - passes.sum() - shot - interceptions.sum(),
  }
}

fn shares(weights: [Weight], total: Int) -> List<Chance> {
  proved require total > 0 and weights.sum() <= total
  claim result.size == weights.size
  claim every i in 0..weights.size { result[i] == weights[i] * certain / total }
  claim result.sum() * total <= weights.sum() * certain

  var found = List<Chance>()
  for at, weight in weights {
    invariant found.sum() * total <= weights[..at].sum() * certain

    found.push(weight * certain / total)
  }

  found
}

pub fn Chances.pass(self) -> Int { @passes.sum() }

pub fn Chances.turnover(self) -> Int {
  claim @pass() + @shot + result == certain

  @interceptions.sum() + @tackle
}

pub data Percents { pass: Int, shot: Int, turnover: Int }

// The three chances as whole percents for the screen, which still total 100.
pub fn Chances.percents(self) -> Percents {
  claim result.pass + result.shot + result.turnover == 100
  claim result.pass >= 0 and result.shot >= 0 and result.turnover >= 0
  claim is_within_a_percent(result.pass, @pass()) and is_within_a_percent(result.shot, @shot)
  claim is_within_a_percent(result.turnover, @turnover())

  shot = nearest_percent(@shot)
  shot_or_turnover = nearest_percent(@shot + @turnover())
  Percents { pass: 100 - shot_or_turnover, shot, turnover: shot_or_turnover - shot }
}

spec fn is_within_a_percent(percent: Int, chance: Int) -> Bool {
  -10_000 < percent * 10_000 - chance < 10_000
}

fn nearest_percent(chance: Int) -> Int { (chance * 100 + certain / 2) / certain }

pub fn fraction(chance: Int) -> F64 { F64(chance) / F64(certain) }
