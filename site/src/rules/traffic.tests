import ./fixtures { plan_of, simple_opponent }

test "every possession is either still moving or in the tally, and ends where its action says" {
  chain = Chain(simple_opponent(:rigid), plan_of(screen: "C3 C3 C3"))
  var moving = Traffic(7)
  for _ in 0..600 {
    moving.advance(chain, 0.1)
    Tally { won, missed, scored } = moving.tally
    expect moving.started == moving.balls.size + won + missed + scored
    for ending in moving.endings {
      if ending.action is :turnover(zone) { expect pitch.zone_under(ending.at) == zone }
    }
  }

  expect moving.tally.won > moving.tally.missed > moving.tally.scored
}

test "a tally has just the possessions that have begun and ended since it started over" (
  seed: u32,
  stretches: [u8],
) {
  chain = Chain(simple_opponent(:rigid), plan_of())
  var moving = Traffic(seed)
  for frames in stretches {
    moving.reset_tally()
    earlier = copy moving.started
    for _ in 0..frames {
      moving.advance(chain, 0.1)
      Tally { won, missed, scored } = moving.tally
      under_way = moving.balls.count(ball => ball.id >= earlier)
      expect won + missed + scored == moving.started - earlier - under_way
    }
  }
}
