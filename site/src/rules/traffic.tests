import ./fixtures { plan_of, simple_team }

test "every possession is either still moving or in the tally, and ends where its action says" {
  chain = Chain(simple_team(:rigid), plan_of(screen: "C3 C3 C3"))
  var moving = Traffic(7)
  for _ in 0..600 {
    moving.advance(chain, 0.1)
    Tally { won, missed, scored } = moving.tally
    expect moving.started == moving.balls.size + won + missed + scored
    for ending in moving.endings {
      if ending.action is :turnover(zone) { expect pitch.zone_under(ending.at) == zone }
    }
  }

  expect moving.tally.won > moving.tally.missed > moving.tally.scored
}
