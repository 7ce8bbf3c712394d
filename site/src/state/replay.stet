// Runs possessions over the pitch while the analyst is watching.
import ../rules/traffic { Traffic }
import ./board
import ./plans
import ./scouting

// This is none while nobody is watching.
pub var moving: Traffic? = none

pub live is_playing = @moving is not none

pub fn toggle() {
  @moving = if @is_playing { none } else { Traffic(Random.below(1_000_000)) }
}

task play {
  run while @is_playing

  var last_frame = await Window.next_frame()
  loop {
    now = await Window.next_frame()

    // A hidden tab gets no frames, so a long gap counts as a short one.
    seconds = min(now - last_frame, 100.0) / 1000.0
    last_frame = now
    if edit @moving is some(balls) { balls.advance(board.analysis.planned.chain, seconds) }
  }
}

// A tally is of one plan against one opponent.
task start_tally_over {
  restart on plans.open, scouting.opponent

  if edit @moving is some(balls) { balls.reset_tally() }
}
