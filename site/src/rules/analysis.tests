import ./fixtures { counts_of, plan_of, simple_team, zone }
import ./pitch

test "with nothing painted, nothing is prevented and no space is opened" {
  found = Analysis(simple_team(:sharp), plan_of())
  expect found.goal_change() == 0.0 and found.open_spaces().is_empty()
}

test "guarding one option opens the other" {
  found = Analysis(simple_team(:ruthless), plan_of(stand_off: "D3 D3 D3"))
  expect found.open_spaces().map(pitch.name) == ["D1"] and found.goal_change() < 0.0
}

test "a press with no cover can make things worse" {
  found = Analysis(simple_team(:sharp), plan_of(press: "C3 C3 C3"))
  expect found.open_spaces()[0] == zone("D3") and found.goal_change() > 0.5
}

test "the likeliest wins come best first" {
  found = Analysis(simple_team(:rigid), plan_of(press: "D1 D1", stand_off: "D3 D3"))
  expect found.likeliest_wins().map(pitch.name) == ["D1", "A3", "D3"]
}

test "the uncertain share goes by touches, and not by zones" {
  seen = counts_of([("A3", :loss, 30), ("D3", :loss, 30)])
  expect Analysis(simple_team(:rigid), plan_of()).uncertain_share(seen).is_near(1.0 / 3.0, 1e-9)
}

test "a dangerous space ranks above a busier, harmless one" {
  seen = counts_of([
    ("A3", :start, 1_000_000), ("A3", :pass(zone("B1")), 600_000),
    ("A3", :pass(zone("H3")), 100_000), ("A3", :pass(zone("B5")), 300_000),
    ("B1", :loss, 1_000_000), ("B5", :loss, 1_000_000), ("H3", :shot, 1_000_000),
  ])
  found = Analysis(Opponent(seen, :sharp), plan_of(screen: "B5 B5 B5"))
  expect found.extra_touches(zone("B1")) > found.extra_touches(zone("H3"))
  expect found.open_spaces().map(pitch.name) == ["H3", "B1"]
}
