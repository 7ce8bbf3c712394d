// Made-up opponents. Their counts come from playing out matches in their style, so they have the
// noise and the gaps of real ones.
import random
import ./counts { Counts, Event }
import ./pitch { Zone }
import ./style { Habit, Style }

pub const max_matches = 20
const possessions_per_match = 100

pub type MatchCount = Int where 1 <= it <= max_matches

pub table MadeUpTeam | title: Str           | summary: Str {
  wingers            | "Harbor Wanderers"   | "Overload their left wing, and cross"
  passers            | "Atlético Paciente"  | "Short, patient passes through the middle"
  hoofers            | "Northgate Athletic" | "Long balls forward, often given away"
}

fn style_of(team: MadeUpTeam) -> Style {
  match team {
    :wingers => Style { lane_appeal: [2.8, 1.4, 0.8, 0.6, 0.8], crossing: 14.0, directness: 1.7 }
    :passers => Style { lane_appeal: [0.6, 1.2, 1.3, 1.2, 0.6], reach: 17.0, looseness: 0.7 }
    :hoofers => Style { reach: 28.0, directness: 2.0, looseness: 1.6 }
  }
}

pub fn scout(team: MadeUpTeam, count: MatchCount) -> Counts {
  var seen = Counts()
  for one in play(team, count) { seen.add(one) }
  seen
}

// The same team always plays the same matches, so scouting another adds to the earlier ones.
pub fn play(team: MadeUpTeam, count: MatchCount) -> List<Counts> {
  habits = pitch.zones.map(zone => style_of(team).habit(zone))
  starts = style_of(team).starts()
  var rng = random.new(Int(team)), played = List<Counts>()
  for _ in 0..count { played.push(play_match(edit rng, habits, starts)) }
  played
}

fn play_match(edit rng: random.Rng, habits: [Habit], starts: [F64]) -> Counts {
  var seen = Counts()
  for _ in 0..possessions_per_match {
    var zone = pick_zone(edit rng, starts)
    tally(edit seen, zone, :start)
    loop {
      event = pick_action(edit rng, habits[zone])
      tally(edit seen, zone, event)
      :pass(to) = event else break
      zone = to
    }
  }

  seen
}

fn tally(edit seen: Counts, zone: Zone, event: Event) {
  if not seen.record(zone, event, 1) { panic("a match overflowed a count") }
}

fn pick_action(edit rng: random.Rng, habit: Habit) -> Event {
  roll = rng.float()
  if roll < habit.loss { return :loss }
  if roll < habit.loss + habit.shot { return :shot }
  :pass(pick_zone(edit rng, habit.passes))
}

fn pick_zone(edit rng: random.Rng, shares: [F64]) -> Zone {
  rng.weighted(shares) else panic("no zone has any share")
}
