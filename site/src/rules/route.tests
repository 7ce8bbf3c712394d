import ./counts { Counts }
import ./fixtures { counts_of, plan_from, plan_of, simple_opponent, zone }
import ./made_up
import ./opponent { Opponent }
import ./plan { Tactic }
import ./style

fn unopposed(opponent: Opponent, start: Str) -> Route {
  most_dangerous(opponent, Chain(opponent, plan_of()), zone(start))
}

test "the route goes straight to the only zone that shoots" {
  route = unopposed(simple_opponent(:rigid), "A3")
  expect route.stops.map(pitch.name) == ["A3", "D3"]
  expect route.chance.is_near(0.4 * 0.4 * style.shot_quality(zone("D3")), 1e-12)
}

test "a route may be just a shot" {
  expect unopposed(simple_opponent(:rigid), "D3").stops == [zone("D3")]
}

test "a team that never shoots has no route" {
  var opponent = simple_opponent(:rigid)
  opponent.habits[zone("D3")] = opponent.habits[zone("A3")]
  expect unopposed(opponent, "A1") == Route { stops: [0], chance: 0.0 }
}

test "a freak pass is no part of a route, but a regular one is" {
  var opponent = simple_opponent(:rigid)
  opponent.habits[zone("H3")] = opponent.habits[zone("D3")]
  opponent.habits[zone("A3")].passes[zone("H3")] = 0.019
  expect unopposed(opponent, "A3").stops.map(pitch.name) == ["A3", "D3"]
  opponent.habits[zone("A3")].passes[zone("H3")] = 0.02
  expect unopposed(opponent, "A3").stops.map(pitch.name) == ["A3", "H3"]
}

// The zones that a route may pass to from one.
fn allowed_passes(seen: Counts, opponent: Opponent, from: Zone) -> List<Zone> {
  typical = style.typical.habit(from)
  pitch.zones
    .filter(to => opponent.habits[from].passes[to] >= 0.02)
    .filter(to => seen.zones[from].passes[to] >= 2 or typical.passes[to] >= 0.02)
}

// The best chance from each zone, by improving every guess until none can change.
fn best_chances(allowed: [List<Zone>], chain: Chain) -> List<F64> {
  var best = pitch.zones.map(from => chain.goal_chance(from))
  for _ in 0..pitch.zone_count {
    for from in pitch.zones {
      for to in allowed[from] {
        best[from] = max(best[from], F64(chain.steps[from].passes[to]) / 1e6 * best[to])
      }
    }
  }

  best
}

// Checks the route that's found against the slow search, and returns its chance.
fn checked_chance(seen: Counts, dabs: [(Zone, Tactic)], start: Zone) -> F64 {
  opponent = Opponent(seen, :sharp)
  chain = Chain(opponent, plan_from(dabs))
  allowed = pitch.zones.map(from => allowed_passes(seen, opponent, from))
  Route { stops, chance } = most_dangerous(opponent, chain, start)
  var along_stops = chain.goal_chance(stops[stops.size - 1])
  for i in 1..stops.size {
    expect allowed[stops[i - 1]].has(stops[i])
    along_stops *= F64(chain.steps[stops[i - 1]].passes[stops[i]]) / 1e6
  }

  expect stops[0] == start and (along_stops - chance).abs() <= chance * 1e-9
  expect (best_chances(allowed, chain)[start] - chance).abs() <= chance * 1e-9
  chance
}

test "no route is likelier to score than the one that's found" (
  scouted: made_up.MadeUpTeam,
  dabs: [(Zone, Tactic)],
  start: Zone,
) {
  expect checked_chance(made_up.scout(scouted, 1), dabs, start) > 0.0
}

test "a thin record's route is the best of those with no freak pass" (
  sightings: [(Zone, Bool)],
  dabs: [(Zone, Tactic)],
  start: Zone,
) {
  var seen = Counts()
  for (to, is_twice) in sightings {
    _ = seen.record(start, :pass(to), if is_twice { 2 } else { 1 })
  }

  chance = checked_chance(seen, dabs, start)
  if sightings.size <= 10 { expect chance > 0.0 }
}

test "there's no route from a zone whose only regular pass stays in it" {
  seen = counts_of([("B1", :pass(zone("A1")), 1), ("B1", :pass(zone("B1")), 73)])
  expect checked_chance(seen, [], zone("B1")) == 0.0
}

test "a pass stays regular however much the plan puts them off it" {
  var opponent = simple_opponent(:ruthless)
  opponent.habits[zone("H3")] = opponent.habits[zone("D3")]
  opponent.habits[zone("A3")].passes[zone("H3")] = 0.02
  chain = Chain(opponent, plan_of(screen: "H3 H3 H3"))
  expect chain.steps[zone("A3")].passes[zone("H3")] < 20_000
  expect most_dangerous(opponent, chain, zone("A3")).stops.map(pitch.name) == ["A3", "H3"]
}
