import ./fixtures { counts_of, plan_from, plan_of, simple_opponent, zone }
import ./heat_map { HeatMap }
import ./pitch
import ./route

test "with nothing painted, nothing is prevented and no space is opened" {
  found = Analysis(simple_opponent(:sharp), plan_of())
  expect found.prevented() == 0.0 and found.open_spaces().is_empty()
}

test "guarding one option opens the other" {
  found = Analysis(simple_opponent(:ruthless), plan_of(stand_off: "D3 D3 D3"))
  expect found.open_spaces().map(pitch.name) == ["D1"] and found.prevented() > 0.0
}

test "a press with no cover can make things worse" {
  found = Analysis(simple_opponent(:sharp), plan_of(press: "C3 C3 C3"))
  expect found.open_spaces()[0] == zone("D3") and found.prevented() < -0.5
}

test "the likeliest wins come best first" {
  found = Analysis(simple_opponent(:rigid), plan_of(press: "D1 D1", stand_off: "D3 D3"))
  expect found.likeliest_wins().map(pitch.name) == ["D1", "A3", "D3"]
}

test "the uncertain share goes by touches, and not by zones" {
  seen = counts_of([("A3", :loss, 30), ("D3", :loss, 30)])
  expect Analysis(simple_opponent(:rigid), plan_of()).uncertain_share(seen).is_near(1.0 / 3.0, 1e-9)
}

test "a dangerous space ranks above a busier, harmless one" {
  seen = counts_of([
    ("A3", :start, 1_000_000), ("A3", :pass(zone("B1")), 600_000),
    ("A3", :pass(zone("H3")), 100_000), ("A3", :pass(zone("B5")), 300_000),
    ("B1", :loss, 1_000_000), ("B5", :loss, 1_000_000), ("H3", :shot, 1_000_000),
  ])
  found = Analysis(Opponent(seen, :sharp), plan_of(screen: "B5 B5 B5"))
  expect found.extra_touches(zone("B1")) > found.extra_touches(zone("H3"))
  expect found.open_spaces().map(pitch.name) == ["H3", "B1"]
}

// By hand: the press leaves 0.86 touches in each of D1 and D3, beside the one in A3.
test "the uncertain share is of the touches that they get against this plan" {
  seen = counts_of([("A3", :loss, 30), ("D3", :loss, 30)])
  share = Analysis(simple_opponent(:rigid), plan_of(press: "A3")).uncertain_share(seen)
  expect share.is_near(0.86 / 2.72, 1e-5)
}

// Guarding D3 makes it 0.835 times as appealing, so a rare pass to B1 is played 1.197 times as
// often.
test "a space is open once it gains enough touches to show" {
  (rare, is_open) = each((2_400, false), (2_700, true))
  seen = counts_of([
    ("A3", :start, 1_000_000),
    ("A3", :pass(zone("B1")), u32(rare)),
    ("A3", :pass(zone("D3")), u32(1_000_000 - rare)),
    ("B1", :loss, 1_000_000),
    ("D3", :shot, 1_000_000),
  ])
  found = Analysis(Opponent(seen, :sharp), plan_of(stand_off: "D3 D3 D3"))
  expect found.open_spaces() == if is_open { [zone("B1")] } else { [] }
}

// The comparison's proofs assume that the calculation returns. Generated counts are mostly small,
// so the shift spreads them over every size that a sheet may have.
test "any counts and any plan give a figure in every zone of every map, and a route from any" (
  rows: [(Zone, counts.Event, u8)],
  reading: opponent.Reading,
  dabs: [(Zone, plan.Tactic)],
  start: Zone,
) {
  var seen = Counts()
  for (from, event, shift) in rows {
    _ = seen.record(from, event, u32.max_value() >> (shift % 32))
  }

  opponent = Opponent(seen, reading)
  found = Analysis(opponent, plan_from(dabs))
  for map in HeatMap.all {
    for cell in map.cells(found) {
      expect cell.figure.bytes.any(byte => byte.is_digit()) and -1.0 <= cell.shade <= 1.0
    }
  }

  expect 0.0 <= found.planned.outcome.goal <= found.planned.outcome.shot <= 1.0
  expect found.prevented() <= 1.0 and 0.0 <= found.uncertain_share(seen) <= 1.0
  worst = route.most_dangerous(opponent, found.planned.chain, start)
  expect worst.stops[0] == start and 0.0 <= worst.chance <= found.planned.danger[start] + 1e-12
}
