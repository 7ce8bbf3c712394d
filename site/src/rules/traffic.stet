// Several possessions in motion at once, and a tally of how they've ended.
import random
import ./defense { Chain }
import ./pitch { Point, Zone }
import ./sampling { Action }

const most_balls = 16
const seconds_between_starts = 0.16
const seconds_per_action = 0.5
const seconds_to_fade = 1.1

// A ball is on its way between two points. `progress` goes from 0 to 1.
pub data Ball { key id: Int, from: Point, to: Point, action: Action, progress: F64 = 0.0 }

// The mark that's left where a possession ended. `fade` goes from 0 to 1.
pub data Ending { key id: Int, at: Point, action: Action, fade: F64 = 0.0 }

pub data Tally { won: Int = 0, missed: Int = 0, scored: Int = 0 }

pub type Traffic {
  pub readonly balls: List<Ball> = [],
  pub readonly endings: List<Ending> = [],
  pub readonly tally: Tally = Tally {},
  rng: random.Rng,
  started: Int = 0,
  // Balls with a lower id began before the tally did, so they run on without being counted.
  first_tallied: Int = 0,
  until_next_start: F64 = 0.0,
}

pub fn Traffic.new(seed: Int) -> Traffic { Traffic { rng: random.new(seed) } }

pub fn Traffic.reset_tally(edit self) { (@tally, @first_tallied) = (Tally {}, @started) }

pub fn Traffic.advance(edit self, chain: Chain, seconds: F64) {
  for edit ending in @endings { ending.fade += seconds / seconds_to_fade }
  @endings.retain(ending => ending.fade < 1.0)

  for ball in replace(edit @balls, []) {
    progress = ball.progress + seconds / seconds_per_action
    if progress < 1.0 { @balls.push(Ball { ..ball, progress }) } else { @arrive(chain, ball) }
  }

  @until_next_start -= seconds
  if @until_next_start <= 0.0 and @balls.size < most_balls {
    zone = sampling.draw_start(chain, edit @rng)
    @play_on(chain, @started, zone, spot_in(zone, edit @rng))
    (@started, @until_next_start) = (@started + 1, seconds_between_starts)
  }
}

fn Traffic.arrive(edit self, chain: Chain, ball: Ball) {
  match ball.action {
    :pass(zone) => return @play_on(chain, ball.id, zone, ball.to)
    _ if ball.id < @first_tallied => {}
    :turnover(_) => @tally.won += 1
    :miss => @tally.missed += 1
    :goal => @tally.scored += 1
  }

  @endings.push(Ending { id: ball.id, at: ball.to, action: ball.action })
}

fn Traffic.play_on(edit self, chain: Chain, id: Int, zone: Zone, from: Point) {
  action = sampling.draw_action(chain, zone, edit @rng)
  to = match action {
    :pass(reached) | :turnover(reached) => spot_in(reached, edit @rng)
    :miss => Point {
      x: pitch.length,
      y: pitch.our_goal.y + if @rng.chance(0.5) { 6.0 } else { -6.0 },
    }
    :goal => pitch.our_goal
  }

  @balls.push(Ball { id, from, to, action })
}

fn spot_in(zone: Zone, edit rng: random.Rng) -> Point {
  middle = pitch.center(zone)
  Point {
    x: middle.x + (rng.float() - 0.5) * 0.8 * pitch.zone_length,
    y: middle.y + (rng.float() - 0.5) * 0.8 * pitch.zone_width,
  }
}
