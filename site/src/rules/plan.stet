// A defensive plan: whole points of effort, painted on zones, within a budget.
import json { Json }
import ./pitch { Zone, zone_count }

pub const max_points = 3
pub const max_budget = max_points * zone_count

pub type Points = Int where 1 <= it <= max_points
pub type Budget = Int where 0 <= it <= max_budget

pub table Tactic | label: Str {
  press          | "Press"
  screen         | "Screen"
  stand_off      | "Stand off"
}

pub data Effort { tactic: Tactic, points: Points }
pub type Painting = painted | zone_is_full | budget_is_spent

pub type Plan { pub readonly budget: Budget, pub readonly efforts: List<Effort?> }
  claim @efforts.size == zone_count
  // Painted effort never exceeds the budget. This is also checked as a saved plan is read.
  claim @efforts.sum(cost) <= @budget

pub Plan is Json

// The other claims count effort by this, so a slip here would fool them all.
fn cost(effort: Effort?) -> Int {
  claim if effort is some(painted) { result == painted.points } else { result == 0 }

  effort?.points else 0
}

pub fn Plan.new(budget: Budget) -> Plan {
  claim result.budget == budget and result.spent() == 0
  claim every effort in result.efforts { effort is none }

  Plan { budget, efforts: List.filled(zone_count, none) }
}

pub fn Plan.spent(self) -> Int { @efforts.sum(cost) }

pub fn Plan.left(self) -> Int {
  claim result + @efforts.sum(cost) == @budget and 0 <= result <= @budget

  @budget - @spent()
}

pub fn Plan.spent_on(self, tactic: Tactic) -> Int { pitch.zones.sum(zone => @points(zone, tactic)) }
pub fn Plan.points_in(self, zone: Zone) -> Int { cost(@efforts[zone]) }

// The points that a zone has of one tactic, which is 0 if it's painted with another.
pub fn Plan.points(self, zone: Zone, tactic: Tactic) -> Int {
  claim result == if @efforts[zone]?.tactic == tactic { @points_in(zone) } else { 0 }

  if @efforts[zone] is some(effort) and effort.tactic == tactic { effort.points } else { 0 }
}

// Adds one point to a zone. A zone that has another tactic changes to this one instead, and keeps
// its points.
pub fn Plan.paint(edit self, zone: Zone, tactic: Tactic) -> Painting {
  spec had = cost(old @efforts[zone])
  spec is_switch = had > 0 and old @points(zone, tactic) == 0
  claim (result == :painted) == (is_switch or (had < max_points and old @left() > 0))
  claim if result == :painted {
    @points(zone, tactic) == if is_switch { had } else { had + 1 }
  }

  claim (result == :zone_is_full) == (had == 3 and not is_switch)
  claim @left() == old @left() - if result == :painted and not is_switch { 1 } else { 0 }
  claim if result != :painted { identical(self, old self) }
  claim @budget == old @budget
  claim every other: Zone { other == zone or @efforts[other] == old @efforts[other] }

  if @efforts[zone] is some(effort) and effort.tactic != tactic {
    @efforts[zone] = Effort { tactic, points: effort.points }
    return :painted
  }

  points = Points.of(cost(@efforts[zone]) + 1) else return :zone_is_full
  if @left() == 0 { return :budget_is_spent }
  @efforts[zone] = Effort { tactic, points }
  :painted
}

// Takes one point back from a zone, if it has any.
pub fn Plan.erase(edit self, zone: Zone) {
  claim cost(@efforts[zone]) == max(cost(old @efforts[zone]) - 1, 0)
  claim @left() == old @left() + min(cost(old @efforts[zone]), 1)
  claim if @efforts[zone] is some(kept) { kept.tactic == old @efforts[zone]?.tactic }
  claim @budget == old @budget
  claim every other: Zone { other == zone or @efforts[other] == old @efforts[other] }

  effort = @efforts[zone] else return
  @efforts[zone] = Points.of(effort.points - 1).map(points => Effort { ..effort, points })
}

// Returns false if more than the new budget is already painted. No paint is ever taken away.
pub fn Plan.set_budget(edit self, budget: Budget) -> Bool {
  claim result == (old @spent() <= budget)
  claim @budget == if result { budget } else { old @budget }
  claim @efforts == old @efforts

  if @spent() > budget { return false }
  @budget = budget
  true
}

// Paints a point for each name in the list, such as "B2 B2 C3", as far as the budget goes.
pub fn Plan.paint_named(edit self, tactic: Tactic, names: Str) {
  for name in names.words() {
    _ = @paint(pitch.named(name) else panic("no zone has that name"), tactic)
  }
}
