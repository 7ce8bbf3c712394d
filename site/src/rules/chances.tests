fn weights_of(pass: Weight, shot: Weight, interception: Weight, tackle: Weight) -> Weights {
  Weights {
    passes: List.filled_by(zone_count, zone => if zone == 3 { pass } else { 0 }),
    shot,
    interceptions: List.filled_by(zone_count, zone => if zone == 9 { interception } else { 0 }),
    tackle,
  }
}

test "weights become chances in proportion" {
  chances = Chances(weights_of(12, 1, 2, 5))
  expect chances.passes[3] == 600_000 and chances.shot == 50_000
  expect chances.interceptions[9] == 100_000 and chances.tackle == 250_000
  expect chances.percents() == Percents { pass: 60, shot: 5, turnover: 35 }
}

test "thirds still total one, and 100 percent" {
  chances = Chances(weights_of(1, 1, 0, 1))
  expect (chances.pass(), chances.shot, chances.turnover()) == (333_333, 333_333, 333_334)
  expect chances.percents() == Percents { pass: 33, shot: 33, turnover: 34 }
}

test "a team that almost never loses the ball still can" {
  expect Chances(weights_of(1_000_000_000, 0, 0, 1)).tackle == 1
}
