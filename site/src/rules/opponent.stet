// An opponent as the model sees them: habits that are estimated from counts, and how readily they
// turn away from guarded options.
import ./counts { Counts }
import ./pitch { Zone }
import ./style { Habit, scaled_to }

// Each zone's counts are blended with this many actions of a typical team. That hardly moves a
// well-recorded zone, and gives a zone with no record something plausible to do.
pub const borrowed_actions = 10.0

pub table Reading | label: Str   | strength: F64 {
  rigid           | "Never"      | 0.0
  slow            | "A little"   | 0.5
  sharp           | "Readily"    | 1.0
  ruthless        | "Ruthlessly" | 2.0
}

// Both lists have an entry for each zone, and are estimated from what was seen. They follow any
// weights that the matches have, and `seen` doesn't.
pub data Opponent { seen: Counts, habits: List<Habit>, starts: List<F64>, reading: Reading }

pub fn Opponent.new(seen: Counts, reading: Reading) -> Opponent {
  typical_starts = style.typical.starts()
  starts = pitch.zones.map(zone => blend(F64(seen.zones[zone].starts), typical_starts[zone]))
  habits = pitch.zones.map(zone => estimate_habit(seen, zone))
  Opponent { seen, habits, starts: scaled_to(1.0, starts), reading }
}

fn blend(count: F64, typical_share: F64) -> F64 { count + borrowed_actions * typical_share }

fn estimate_habit(seen: Counts, zone: Zone) -> Habit {
  (here, typical) = (seen.zones[zone], style.typical.habit(zone))

  // A record with no shots or no losses anywhere is taken to have left them out. They're then
  // assumed to be the same share of the zone's actions as a typical team's are.
  var recorded_share = typical.passes.sum()
  if seen.has_shots() { recorded_share += typical.shot }
  if seen.has_losses() { recorded_share += typical.loss }
  implied_actions = F64(here.actions()) / recorded_share
  shots = if seen.has_shots() { F64(here.shots) } else { implied_actions * typical.shot }
  losses = if seen.has_losses() { F64(here.losses) } else { implied_actions * typical.loss }

  total = F64(here.passes_made()) + shots + losses + borrowed_actions
  Habit {
    passes: pitch.zones.map(to => blend(F64(here.passes[to]), typical.passes[to]) / total),
    shot: blend(shots, typical.shot) / total,
    loss: blend(losses, typical.loss) / total,
  }
}
