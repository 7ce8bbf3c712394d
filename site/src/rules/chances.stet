// What happens next when the opponent has the ball in a zone. Chances are whole millionths, so that
// they total exactly one, which floats wouldn't.
import ./pitch { zone_count }

pub const certain = 1_000_000

pub type Chance = Int where 0 <= it <= certain

// The play in a zone is first shared out in billionths, so that a rare pass isn't rounded away.
pub const whole_play = 1_000_000_000
const portion_per_chance = whole_play / certain

pub type Portion = Int where 0 <= it <= whole_play

// A turnover is an interception in any zone, or the ball's loss in this one, here called a tackle.
pub type Chances {
  pub readonly passes: List<Chance>,
  pub readonly shot: Chance,
  pub readonly interceptions: List<Chance>,
  pub readonly tackle: Chance,
}
  claim @passes.size == zone_count and @interceptions.size == zone_count
  // The chances of a pass, a shot and a turnover total one.
  claim @passes.sum() + @shot + @interceptions.sum() + @tackle == certain
  // The ball can be lost in any zone, so no possession goes round forever.
  claim @tackle > 0

pub data Portions {
  passes: List<Portion>,
  shot: Portion,
  interceptions: List<Portion>,
  tackle: Portion,
} where passes.size == zone_count and interceptions.size == zone_count and tackle > 0

// Rounds each portion down to a millionth. The tackle gets what the other 81 lose by that, no more.
pub fn Chances.new(portions: Portions) -> Chances {
  // Whoever makes the portions has to prove that no share of the play was lost or counted twice.
  proved require portions.passes.sum()
      + portions.shot
      + portions.interceptions.sum()
      + portions.tackle
    == whole_play
  claim result.shot == portions.shot / 1000
  claim every zone in 0..zone_count {
    result.passes[zone] == portions.passes[zone] / 1000
      and result.interceptions[zone] == portions.interceptions[zone] / 1000
  }

  claim 0 <= result.tackle * 1000 - portions.tackle < 81_000

  passes = rounded_down(portions.passes)
  shot = portions.shot / portion_per_chance
  interceptions = rounded_down(portions.interceptions)
  Chances {
    passes,
    shot,
    interceptions,
    tackle: certain - passes.sum() - shot - interceptions.sum(),
  }
}

fn rounded_down(portions: [Portion]) -> List<Chance> {
  claim result.size == portions.size
  claim every i in 0..portions.size { result[i] == portions[i] / 1000 }
  claim 0 <= portions.sum() - result.sum() * 1000 <= 999 * portions.size

  var found = List<Chance>()
  for portion in portions { found.push(portion / portion_per_chance) }

  found
}

// A fraction of a portion, to the nearest billionth. Nothing can take more of the play than there
// is.
pub fn part_of(whole: Portion, share: F64) -> Portion {
  claim result <= whole

  (F64(whole) * share).round().to_int(low: 0, high: whole) else panic("a share isn't from 0 to 1")
}

// Divides a portion in proportion to some appeals, of which one at least is above zero. It's the
// running total that's rounded, so the errors don't add up.
pub fn divide_among(whole: Portion, appeals: [F64]) -> List<Portion> {
  proved require appeals.size > 0
  claim result.size == appeals.size and result.sum() == whole

  total = appeals.sum()
  var parts = List<Portion>(), given = 0, so_far = 0.0
  for appeal in appeals[..appeals.size - 1] {
    so_far += appeal
    due = part_of(whole, so_far / total)
    parts.push(due - given)
    given = due
  }

  parts.push(whole - given)
  parts
}

pub fn Chances.pass(self) -> Int { @passes.sum() }

pub fn Chances.turnover(self) -> Int {
  claim @pass() + @shot + result == certain

  @interceptions.sum() + @tackle
}

pub data Percents { pass: Int, shot: Int, turnover: Int }

// The three chances as whole percents for the screen, which still total 100.
pub fn Chances.percents(self) -> Percents {
  claim result.pass + result.shot + result.turnover == 100
  claim result.pass >= 0 and result.shot >= 0 and result.turnover >= 0
  claim is_within_a_percent(result.pass, @pass()) and is_within_a_percent(result.shot, @shot)
  claim is_within_a_percent(result.turnover, @turnover())

  shot = nearest_percent(@shot)
  shot_or_turnover = nearest_percent(@shot + @turnover())
  Percents { pass: 100 - shot_or_turnover, shot, turnover: shot_or_turnover - shot }
}

spec fn is_within_a_percent(percent: Int, chance: Int) -> Bool {
  -10_000 < percent * 10_000 - chance < 10_000
}

fn nearest_percent(chance: Int) -> Int { (chance * 100 + certain / 2) / certain }

pub fn fraction(chance: Int) -> F64 { F64(chance) / F64(certain) }
