import ./fixtures { plan_of, simple_opponent, zone }
import ./forecast { Forecast }
import ./made_up
import ./opponent { Opponent }
import ./playbook { Playbook }

// Each tolerance is about four standard errors.
test "sampled possessions end as often, and where, the forecast says" {
  chain = Chain(Opponent(made_up.scout(:wingers, 6), :sharp), Playbook.starter().open().plan)
  var rng = random.new(1), goals = 0, shots = 0, wins = List.filled(pitch.zone_count, 0)
  for _ in 0..40_000 {
    var action = Action.pass(draw_start(chain, edit rng))
    while action is :pass(to) { action = draw_action(chain, to, edit rng) }
    if action is :turnover(at) { wins[at] += 1 } else { shots += 1 }
    if action == :goal { goals += 1 }
  }

  expected = Forecast(chain)
  expect (F64(goals) / 40_000.0).is_near(expected.outcome.goal, 0.002)
  expect (F64(shots) / 40_000.0).is_near(expected.outcome.shot, 0.006)
  expect pitch.zones.all(zone => (F64(wins[zone]) / 40_000.0).is_near(expected.wins[zone], 0.006))
}

// By hand: three points of screen in C3 cut out 1 − 0.94³ of the 40% of passes that go to D3.
test "a sampled interception is at the screen, and a sampled tackle where the ball was" {
  chain = Chain(simple_opponent(:rigid), plan_of(screen: "C3 C3 C3"))
  var rng = random.new(1)
  actions = List.filled_by(20_000, _ => draw_action(chain, zone("A3"), edit rng))
  for (name, share) in [("C3", 0.0678), ("A3", 0.2)] {
    expect (F64(actions.count(action => action == :turnover(zone(name)))) / 20_000.0).is_near(
      share,
      0.012,
    )
  }
}
