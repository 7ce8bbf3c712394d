fn actions_in_lane(seen: Counts, lane: Int) -> Int {
  pitch.zones.filter(zone => pitch.lane(zone) == lane).sum(zone => seen.zones[zone].actions())
}

test "every scouted possession ends in a shot or a loss" {
  seen = scout(each(Team.wingers, Team.passers, Team.hoofers), 3)
  expect seen.zones.sum(zone => Int(zone.starts)) == 300
  expect seen.zones.sum(zone => Int(zone.shots) + zone.losses) == 300
}

test "scouting more matches only adds to the counts" {
  (few, many) = (scout(:wingers, 1), scout(:wingers, 8))
  expect pitch.zones.all(zone => few.zones[zone].actions() <= many.zones[zone].actions())
  expect pitch.zones.count(zone => few.is_uncertain(zone))
    > pitch.zones.count(zone => many.is_uncertain(zone))
}

test "each team plays as its summary says" {
  (wingers, passers, hoofers) = (scout(:wingers, 8), scout(:passers, 8), scout(:hoofers, 8))
  expect actions_in_lane(wingers, 0) > 2 * actions_in_lane(wingers, 4)
  expect actions_in_lane(passers, 2) > 2 * actions_in_lane(passers, 0)
  expect passers.actions() > 2 * hoofers.actions()
}
