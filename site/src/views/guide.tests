import test_tabs { css, open_tab, role }
import ../rules/chances { fraction }
import ../rules/counts { Counts }
import ../rules/defense { Chain }
import ../rules/figures
import ../rules/fixtures { plan_of, zone }
import ../rules/opponent { Opponent }
import ../rules/plan { Plan }
import ../rules/route

with test_tabs

// How much one plan takes off a measure of the chain, as the guide would write it.
fn drop_in(painted: Plan, measure: fn(Chain) -> F64) -> Text {
  opponent = Opponent(Counts(), :rigid)
  figures.percent(
    1.0 - measure(Chain(opponent, painted)) / measure(Chain(opponent, plan_of())),
    places: 0,
  )
}

fn passes(chain: Chain, from: Str, to: Str) -> F64 {
  fraction(chain.steps[zone(from)].passes[zone(to)])
}

// The guide's numbers are typed in, so nothing else would notice if the model moved without them.
test "the guide gives the effects that the model has" {
  [high, low] = ["A3", "H3"].map(
    name => drop_in(plan_of(press: name), chain => fraction(chain.steps[zone(name)].pass()))
  ) else panic("there are two")
  cut_out = drop_in(plan_of(screen: "D3"), chain => passes(chain, "C3", "E3"))
  held = plan_of(stand_off: "D3")
  forward = drop_in(held, chain => passes(chain, "D3", "E3") / passes(chain, "D3", "C3"))
  shot = drop_in(held, chain => chain.shot_quality[zone("D3")])
  wins = drop_in(held, chain => fraction(chain.steps[zone("D3")].tackle))

  tab = open_tab("/")
  tab.click("How it works")
  effects = tab.texts(css(".guide li[data-tactic] span"))
  expect effects[0].contains(": {high} of the time by their goal, falling to {low} by ours")
  expect effects[1].starts_with("Cuts out {cut_out} of the passes")
  expect effects[2]
    == "Makes a forward pass {forward} less tempting and a shot {shot} worse, but wins the ball {wins} less often."
  regular = figures.percent(route.regular_pass, places: 0)
  expect tab.has_text(
    role(:dialog),
    "at least {regular} of their usual play from a zone, and that were either recorded at least twice or are at least {regular} of a typical team's",
  )
}

test "the guide explains teams, weights, events and the grid" {
  tab = open_tab("/")
  tab.click("How it works")
  expect tab.texts(css(".guide h3"))[1..4] == ["Teams and matches", "Events", "Match by match"]
  expect tab.has_text(role(:dialog), "The opponent is the sum of the ticked matches.")
  expect tab.has_text(role(:dialog), "a weight of ×2 or ×3")
  expect tab.has_text(role(:dialog), "each match alone, at ×1")
}
