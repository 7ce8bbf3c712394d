// The tool in hand, and the stroke that it's making.
import ../rules/pitch { Zone }
import ../rules/plan { Tactic }
import ./board
import ./plans

pub type Tool = paint(Tactic) | erase | inspect

// A stroke paints or erases once in each zone that it meets, however often it comes back.
data Stroke { tool: Tool, pointer: Int, gesture: Int, at: Zone? = none, met: Set<Zone> = Set() }

pub var tool = Tool.paint(:press)
var stroke: Stroke? = none

// Why the latest change was refused, if it was.
pub var refusal: Text? = none

pub fn pick(chosen: Tool) { (@tool, @refusal) = (chosen, none) }
pub fn forget_refusal() { @refusal = none }

// A second finger is ignored while the first is painting.
pub fn begin_stroke(zone: Zone, using: Tool, pointer: Int) {
  if @stroke is some(other) and other.pointer != pointer { return }
  @stroke = Stroke { tool: using, pointer, gesture: plans.begin_gesture() }
  continue_stroke(zone, pointer)
}

// The zone is none while the pointer is off the pitch.
pub fn continue_stroke(zone: Zone?, pointer: Int) {
  var going = @stroke else return
  if going.pointer != pointer or going.at == zone { return }
  if zone is some(reached) {
    // A quick pointer can jump over zones between one event and the next.
    for met in pitch.between(going.at else reached, reached) + [reached] {
      if going.tool == :inspect or not going.met.has(met) {
        apply(going.tool, met, gesture: going.gesture)
      }

      going.met.add(met)
    }
  }

  going.at = zone
  @stroke = going
}

pub fn end_stroke(pointer: Int) {
  if @stroke?.pointer == pointer { @stroke = none }
}

// A button that's let go in another window is never reported.
task drop_stroke {
  loop {
    await Window.wait_for(["blur"])
    @stroke = none
  }
}

// Uses a tool on one zone, as the keyboard does.
pub fn dab(zone: Zone, using: Tool) {
  @refusal = none
  apply(using, zone)
}

fn apply(using: Tool, zone: Zone, gesture: Int? = none) {
  var changed = copy plans.open
  match using {
    :inspect => return board.place_ball(zone)
    :erase => changed.erase(zone)
    :paint(tactic) => match changed.paint(zone, tactic) {
      :painted => {}
      :zone_is_full =>
        @refusal = "{pitch.name(zone)} is full. A zone holds {plan.max_points} points."
      :budget_is_spent => @refusal = "No effort is left. Erase some, or raise the budget."
    }
  }

  plans.set_plan(changed, gesture: gesture)
}

fn parse_budget(typed: Str) -> plan.Budget? { plan.Budget.of(try typed.to_int()) }

pub fn set_budget(typed: Str) {
  @refusal = none
  budget = parse_budget(typed) else {
    @refusal = "A budget is a whole number from 0 to {plan.max_budget}."
    return
  }

  if not plans.set_budget(budget) {
    @refusal = "The budget can't go below the {plans.open.spent().with_noun("point", "points")} painted. Erase some first."
  }
}

task fade_refusal {
  run while @refusal is not none
  restart on @refusal

  await sleep(5s)
  @refusal = none
}
