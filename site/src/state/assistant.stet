// Spends the rest of the budget, a point at a time, while the analyst watches.
import browser
import ../rules/advice { Aim }
import ./plans
import ./scouting

// Whether the latest run stopped because no point would help.
pub var has_given_up = false

pub action spend(aim: Aim) {
  restart if running

  @has_given_up = false
  gesture = plans.begin_gesture()
  faced = copy scouting.opponent
  loop {
    dab = advice.best_dab(scouting.opponent, plans.open, aim) else break
    var changed = copy plans.open
    _ = changed.paint(dab.zone, dab.tactic)
    plans.set_plan(changed, gesture: gesture)
    if plans.open != changed { return }

    // If she changes anything meanwhile, she has taken over.
    left_as = copy plans.book
    await sleep(80ms)
    await wait_for_her()
    if plans.book != left_as or scouting.opponent != faced { return }
  }

  @has_given_up = plans.open.left() > 0
}

// Two tabs can't safely save at once, so nothing is painted while she may be working in another.
fn wait_for_her() {
  while not (Window.is_visible() and document.has_focus()) {
    await Window.wait_for(["focus", "visibilitychange"])
  }
}

pub fn stop() { spend.stop() }

task forget_giving_up {
  restart on plans.book, scouting.opponent

  @has_given_up = false
}
