import ./counts { Counts, Event }
import ./fixtures { plan_from, plan_of, simple_opponent, zone }

fn step_from(name: Str, plan: Plan, reading: opponent.Reading = :rigid) -> Chances {
  Chain(simple_opponent(reading), plan).steps[zone(name)]
}

// Rounding moves a chance by a few millionths.
fn is_about(chance: Int, expected: F64) -> Bool { chances.fraction(chance).is_near(expected, 1e-5) }

test "with nothing painted, the opponent keeps to their habits" {
  step = step_from("D3", plan_of(), reading: :ruthless)
  expect step.passes[zone("D1")] == 200_000 and step.shot == 400_000 and step.tackle == 200_000
  expect step.interceptions.sum() == 0
}

test "a press wins the ball where it's painted, and more so near their goal" {
  expect is_about(step_from("A3", plan_of(press: "A3")).tackle, 1.0 - 0.86 * 0.8)
  expect is_about(step_from("A3", plan_of(press: "A3 A3")).tackle, 1.0 - 0.86 * 0.86 * 0.8)
  expect is_about(step_from("H3", plan_of(press: "H3")).tackle, 1.0 - 0.96 * 0.8)
}

test "a press leaves space behind it, until that's covered" {
  expect exposure(plan_of(press: "C3 C3"), zone("D3")) == 2
  expect exposure(plan_of(press: "C3 C3", screen: "D3"), zone("D3")) == 1
  expect exposure(plan_of(press: "C3", stand_off: "D3 D3"), zone("D3")) == 0
  expect exposure(plan_of(press: "H2"), zone("A3")) == 0
  expect is_about(step_from("D3", plan_of(press: "C3")).tackle, 0.2 * 0.78)
}

test "screens cut out passes across and into their zones, in the order that the ball meets them" {
  step = step_from("A3", plan_of(screen: "C3 D3"))
  expect is_about(step.interceptions[zone("C3")], 0.4 * 0.06)
  expect is_about(step.interceptions[zone("D3")], 0.4 * 0.94 * 0.06)
  expect is_about(step.passes[zone("D3")], 0.4 * 0.94 * 0.94)
  expect is_about(step.passes[zone("D1")], 0.4)
}

test "a screen cuts out less near our goal" {
  var opponent = simple_opponent(:rigid)
  opponent.habits[zone("G3")].passes.swap(zone("D3"), zone("H3"))
  step = Chain(opponent, plan_of(screen: "H3")).steps[zone("G3")]
  expect is_about(step.interceptions[zone("H3")], 0.4 * 0.012)
}

test "standing off wins the ball less, but spoils shots" {
  chain = Chain(simple_opponent(:rigid), plan_of(stand_off: "D3"))
  expect is_about(chain.steps[zone("D3")].tackle, 0.18)
  expect chain.shot_quality[zone("D3")].is_near(0.9 * style.shot_quality(zone("D3")), 1e-12)
}

test "standing off turns forward passes sideways" {
  opponent = Opponent(Counts(), :rigid)
  odds = [plan_of(), plan_of(stand_off: "D3")].map(plan => {
    passes = Chain(opponent, plan).steps[zone("D3")].passes
    F64(passes[zone("E3")]) / F64(passes[zone("D2")])
  })

  expect (odds[1] / odds[0]).is_near(0.72, 1e-3)
}

test "in the space behind a press, they go forward more and shoot better" {
  opponent = Opponent(Counts(), :rigid)
  (usual, freed) = (Chain(opponent, plan_of()), Chain(opponent, plan_of(press: "F3")))
  odds = [usual, freed].map(chain => {
    passes = chain.steps[zone("G3")].passes
    F64(passes[zone("H3")]) / F64(passes[zone("G2")])
  })

  expect (odds[1] / odds[0]).is_near(1.15, 1e-3)
  expect (freed.shot_quality[zone("G3")] / usual.shot_quality[zone("G3")]).is_near(1.12, 1e-9)
}

test "an opponent who reads the defense favors the less guarded option" {
  guarded = plan_of(press: "D3 D3 D3")
  expect is_about(step_from("A3", guarded).passes[zone("D1")], 0.4)
  expect is_about(
    step_from("A3", guarded, reading: :sharp).passes[zone("D1")],
    0.8 / (1.0 + (-0.36).exp()),
  )
  expect is_about(
    step_from("A3", guarded, reading: :ruthless).passes[zone("D1")],
    0.8 / (1.0 + (-0.72).exp()),
  )
}

test "they steer around a screen on the way, and into the space behind a press" {
  expect step_from("A3", plan_of(screen: "C3"), reading: :sharp).passes[zone("D1")] > 420_000
  expect step_from("A3", plan_of(press: "C3"), reading: :sharp).passes[zone("D3")] > 430_000
}

test "any counts and any plan make a chain" (
  rows: [(Zone, Event, u32)],
  dabs: [(Zone, Tactic)],
  reading: opponent.Reading,
) {
  var seen = Counts()
  for (from, event, times) in rows { _ = seen.record(from, event, times) }
  chain = Chain(Opponent(seen, reading), plan_from(dabs))
  expect chain.shot_quality.all(quality => 0.0 < quality < 1.0)
  expect chain.steps.all(step => step.pass() + step.shot + step.turnover() == 1_000_000)
}
