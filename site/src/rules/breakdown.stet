// Every plan against each match alone. A season of that is too slow to do at each dab of paint, so
// it's worked out a share at a time, and what's still wanted is kept.
import ./comparison { outcome_against, share_prevented }
import ./counts { Counts }
import ./figures
import ./opponent { Opponent, Reading }
import ./plan { Plan }

// What the comparison would give as a plan's share prevented, if this were the only match.
spec fn share_alone(seen: Counts, reading: Reading, plan: Plan) -> F64 {
  opponent = Opponent(seen, reading)
  share_prevented(outcome_against(opponent, Plan(0)).goal, outcome_against(opponent, plan).goal)
}

// One match as an opponent, and the plans that have been tried against it.
type GridRow {
  seen: Counts,
  reading: Reading,
  opponent: Opponent,
  unpainted: F64,
  tried: List<(Plan, F64)>,
}
  claim identical(@opponent, Opponent(@seen, @reading))
  claim identical(@unpainted, outcome_against(@opponent, Plan(0)).goal)
  claim every (plan, share) in @tried { identical(share, share_alone(@seen, @reading, plan)) }

fn GridRow.new(seen: Counts, reading: Reading) -> GridRow {
  opponent = Opponent(seen, reading)
  GridRow { seen, reading, unpainted: outcome_against(opponent, Plan(0)).goal, opponent, tried: [] }
}

fn GridRow.is_of(self, seen: Counts, reading: Reading) -> Bool {
  @reading == reading and @seen == seen
}

fn GridRow.share_of(self, wanted: Plan) -> F64? {
  for (plan, share) in @tried {
    if plan == wanted { return share }
  }

  none
}

fn GridRow.try_plan(edit self, plan: Plan, wanted: [Plan]) {
  @tried.retain(((earlier, _)) => wanted.has(earlier))
  @tried.push((plan, share_prevented(@unpainted, outcome_against(@opponent, plan).goal)))
}

pub type Breakdown { known: List<GridRow> = [] }

pub fn Breakdown.new() -> Breakdown { Breakdown {} }

// Takes one step toward knowing every share. Returns false if there's none left to take.
pub fn Breakdown.advance(edit self, matches: [Counts], reading: Reading, plans: [Plan]) -> Bool {
  for seen in matches {
    at = @known.find_where(row => row.is_of(seen, reading)) else {
      @known.retain(row => matches.any(other => row.is_of(other, reading)))
      @known.push(GridRow(seen, reading))
      return true
    }

    plan = plans.first_where(other => @known[at].share_of(other) is none) else continue
    @known[at].try_plan(plan, plans)
    return true
  }

  false
}

// Each plan's share prevented against one match, or none if it hasn't been worked out yet.
pub fn Breakdown.shares(self, seen: Counts, reading: Reading, plans: [Plan]) -> List<F64?> {
  claim result.size == plans.size

  // No figure is left over from another match, another reading or an earlier state of the plan.
  claim every at, found in result {
    if found is some(share) { identical(share, share_alone(seen, reading, plans[at])) }
  }

  row = @known.first_where(other => other.is_of(seen, reading))
    else return List.filled(plans.size, none)
  plans.map(plan => row.share_of(plan))
}

// Marks the highest figure that a row shows, ties included. There's no telling until all are known.
pub fn best_in(shares: [F64?]) -> List<Bool>? {
  var shown = List<Int>()
  for share in shares { shown.push(figures.prevented_percent(try share)) }
  highest(shown)
}

fn highest(shown: [Int]) -> List<Bool> {
  claim result.size == shown.size
  claim every at, figure in shown {
    result[at] == every other in shown { other <= figure }
  }

  top = shown.max() else return []
  shown.map(figure => figure == top)
}
