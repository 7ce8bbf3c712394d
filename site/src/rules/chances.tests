fn portions_of(pass: Portion, shot: Portion, interception: Portion, tackle: Portion) -> Portions {
  Portions {
    passes: List.filled_by(zone_count, zone => if zone == 3 { pass } else { 0 }),
    shot,
    interceptions: List.filled_by(zone_count, zone => if zone == 9 { interception } else { 0 }),
    tackle,
  }
}

test "portions become chances in proportion" {
  chances = Chances(portions_of(600_000_000, 50_000_000, 100_000_000, 250_000_000))
  expect chances.passes[3] == 600_000 and chances.shot == 50_000
  expect chances.interceptions[9] == 100_000 and chances.tackle == 250_000
  expect chances.percents() == Percents { pass: 60, shot: 5, turnover: 35 }
}

test "thirds still total one, and 100 percent" {
  chances = Chances(portions_of(333_333_333, 333_333_333, 0, 333_333_334))
  expect (chances.pass(), chances.shot, chances.turnover()) == (333_333, 333_333, 333_334)
  expect chances.percents() == Percents { pass: 33, shot: 33, turnover: 34 }
}

test "a team that almost never loses the ball still can" {
  expect Chances(portions_of(999_999_999, 0, 0, 1)).tackle == 1
}

test "a portion is divided in proportion, and an option with no appeal gets none" {
  expect divide_among(100, [1.0, 0.0, 3.0, 0.0]) == [25, 0, 75, 0]
  expect divide_among(100, [1.0, 1.0, 1.0]) == [33, 34, 33]
  expect divide_among(0, [1.0, 2.0]) == [0, 0] and divide_among(7, [1e-300]) == [7]
}

test "no part is more than a billionth from its share, not even the last" (
  whole: Portion,
  sizes: [u32],
) {
  appeals = [0.5] + sizes.map(size => F64(size))
  for i, part in divide_among(whole, appeals) {
    expect F64(part).is_near(F64(whole) * appeals[i] / appeals.sum(), 1.001)
  }
}
