import ./comparison { Comparison }
import ./fixtures { plan_of }
import ./made_up
import ./playbook { Entry }

fn steps_to_finish(
  edit known: Breakdown,
  matches: [Counts],
  reading: Reading,
  plans: [Plan],
) -> Int {
  var steps = 0
  while known.advance(matches, reading, plans) { steps += 1 }
  steps
}

test "each row is what the comparison gives for that match alone, and only what's new is worked out" {
  played = made_up.play(:hoofers, 3)
  (left, right, deep) = (plan_of(press: "C1"), plan_of(press: "C5"), plan_of(screen: "F3"))
  var known = Breakdown()
  rounds: List<(List<Counts>, Reading, List<Plan>, Int)> = [
    ([played[0], played[1]], :sharp, [left, right], 6),
    ([played[0], played[1]], :sharp, [left, deep, left], 2),
    ([played[1], played[2], played[1]], :sharp, [deep, left], 3),
    ([played[1], played[2]], :rigid, [deep, left], 6),
  ]

  for (matches, reading, plans, steps) in rounds {
    expect matches.any(seen => known.shares(seen, reading, plans).has(none))
    expect steps_to_finish(edit known, matches, reading, plans) == steps
    entries = plans.map(plan => Entry { name: "Plan", plan })
    for seen in matches {
      compared = Comparison(Opponent(seen, reading), entries)
      expect known.shares(seen, reading, plans) == compared.trials.map(one => some(one.prevented))
    }

    expect known.known.size == 2 and known.known.all(row => row.tried.size == 2)
  }
}

test "figures that show the same tie, and the best may add danger" {
  expect best_in([0.316, 0.324, 0.314]) == [true, true, false]
  expect best_in([-0.004, 0.004, -0.006]) == [true, true, false]
  expect best_in([-0.2, -0.1]) == [false, true]
  expect best_in([0.3, none]) is none
}
