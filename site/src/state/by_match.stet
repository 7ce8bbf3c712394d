// The figures of the grid, which are worked out between strokes so that painting never waits.
import ../rules/breakdown { Breakdown }
import ./choice
import ./plans
import ./scouting

var known = Breakdown()

pub live is_shown = scouting.ticked.size >= 2
live matches = scouting.ticked.map(one => one.seen)
live tried = plans.book.entries.map(entry => entry.plan)

// A list for each ticked match, with a share for each plan.
pub live shares = @matches.map(seen => @known.shares(seen, choice.reading, @tried))

task work_out {
  run while @is_shown
  restart on @matches, @tried, choice.reading

  // While she's painting, the next dab would make the work useless.
  await sleep(120ms)
  loop {
    began = Clock.monotonic()
    while Clock.monotonic() - began < 8ms {
      if not @known.advance(@matches, choice.reading, @tried) { return }
    }

    await sleep(1ms)
  }
}
