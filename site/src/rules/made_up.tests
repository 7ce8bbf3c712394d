import ./fixtures

fn actions_in_lane(seen: Counts, lane: Int) -> Int {
  pitch.zones.filter(zone => pitch.lane(zone) == lane).sum(zone => seen.zones[zone].actions())
}

test "every scouted possession ends in a shot or a loss" {
  seen = scout(each(MadeUpTeam.wingers, MadeUpTeam.passers, MadeUpTeam.hoofers), 3)
  expect seen.zones.sum(zone => Int(zone.starts)) == 300
  expect seen.zones.sum(zone => Int(zone.shots) + zone.losses) == 300
}

test "scouting more matches only adds to the counts" {
  (few, many) = (scout(:wingers, 1), scout(:wingers, 8))
  expect pitch.zones.all(zone => few.zones[zone].actions() <= many.zones[zone].actions())
  expect pitch.zones.count(zone => few.is_uncertain(zone))
    > pitch.zones.count(zone => many.is_uncertain(zone))
}

test "each team plays as its summary says" {
  (wingers, passers, hoofers) = (scout(:wingers, 8), scout(:passers, 8), scout(:hoofers, 8))
  expect actions_in_lane(wingers, 0) > 2 * actions_in_lane(wingers, 4)
  expect actions_in_lane(passers, 2) > 2 * actions_in_lane(passers, 0)
  expect passers.actions() > 2 * hoofers.actions()
}

// The average of something over all the passes in a record.
fn per_pass(seen: Counts, measure: fn(Zone, Zone) -> F64) -> F64 {
  total = pitch.zones.sum(from => {
    pitch.zones.sum(to => F64(seen.zones[from].passes[to]) * measure(from, to))
  })

  total / F64(seen.zones.sum(here => here.passes_made()))
}

test "the passers play short and keep the ball, and the hoofers play long and give it away" {
  (team, meters, columns_gained, lost) = each(
    (MadeUpTeam.passers, 14.9, 0.32, 0.1),
    (MadeUpTeam.wingers, 17.6, 0.54, 0.156),
    (MadeUpTeam.hoofers, 25.2, 1.11, 0.261),
  )
  seen = scout(team, 20)
  expect per_pass(seen, (from, to) => pitch.center(from).distance(pitch.center(to)))
    .is_near(meters, 0.5)
  expect per_pass(seen, (from, to) => F64(pitch.column(to) - pitch.column(from)))
    .is_near(columns_gained, 0.04)
  expect (F64(seen.zones.sum(here => Int(here.losses))) / F64(seen.actions())).is_near(lost, 0.01)
}

test "from their left by our box, about a third of the wingers' passes are crosses" {
  here = scout(:wingers, 20).zones[fixtures.zone("G1")]
  crosses = ["G3", "H3"].sum(name => Int(here.passes[fixtures.zone(name)]))
  expect (F64(crosses) / F64(here.passes_made())).is_near(0.33, 0.06)
}

test "each match has its own 100 possessions, and six add up to what they always did" {
  played = play(:wingers, 6)
  expect played.map(seen => seen.zones.sum(zone => zone.starts)) == List.filled(6, 100)
  expect played[0] != played[1] and play(:wingers, 2) == played[..2]
  expect played.sum(seen => seen.actions()) == 3413 and scout(:wingers, 6).actions() == 3413
}
