// The most dangerous route: of all the ways to pass from a zone and then shoot, the one that's
// likeliest to be played and to end in a goal.
import ./chances { fraction }
import ./defense { Chain }
import ./opponent { Opponent }
import ./pitch { Zone }
import ./style { Habit }

// A route keeps to passes that are at least this share of a team's habit in a zone. Every pass
// makes a route less likely, so otherwise one freak ball over the whole pitch would always win.
pub const regular_pass = 0.02

// Where a zone has few actions, one freak ball is that share. So it must also have been seen this
// often, or be regular for a typical team.
const enough_sightings = 2

fn is_regular(opponent: Opponent, from: Zone, to: Zone, typical: Habit) -> Bool {
  opponent.habits[from].passes[to] >= regular_pass
    and (opponent.seen.zones[from].passes[to] >= enough_sightings
      or typical.passes[to] >= regular_pass)
}

// The shot is taken from the last stop. `chance` is that of this very route, goal included.
pub data Route { stops: List<Zone>, chance: F64 }

// This is Dijkstra's search, with chances that multiply in place of lengths that add.
pub fn most_dangerous(opponent: Opponent, chain: Chain, start: Zone) -> Route {
  claim every i in 1..result.stops.size {
    opponent.habits[result.stops[i - 1]].passes[result.stops[i]] >= 0.02
  }

  // No route rests on a pass that was seen only once, and that a typical team rarely plays.
  claim every i in 1..result.stops.size {
    (from, to) = (result.stops[i - 1], result.stops[i])
    opponent.seen.zones[from].passes[to] >= 2 or style.typical.habit(from).passes[to] >= 0.02
  }

  var reach = List.filled(pitch.zone_count, 0.0)
  var passer: List<Zone?> = List.filled(pitch.zone_count, none)
  var unsettled = pitch.zones
  reach[start] = 1.0
  while unsettled.max_by(zone => reach[zone]) is some(from) {
    invariant are_regular(opponent, passer)

    unsettled.retain(zone => zone != from)
    typical = style.typical.habit(from)
    for to in unsettled {
      if not is_regular(opponent, from, to, typical) { continue }
      through = reach[from] * fraction(chain.steps[from].passes[to])
      if through > reach[to] { (reach[to], passer[to]) = (through, from) }
    }
  }

  shooter = pitch.zones.max_by(zone => reach[zone] * chain.goal_chance(zone))
    else panic("there are no zones")
  chance = reach[shooter] * chain.goal_chance(shooter)
  if chance == 0.0 { return Route { stops: [start], chance } }
  Route { stops: trace_back(passer, shooter), chance }
}

spec fn are_regular(opponent: Opponent, passer: [Zone?]) -> Bool {
  passer.size == pitch.zone_count and every to: Zone {
    if passer[to] is some(from) { is_regular(opponent, from, to, style.typical.habit(from)) }
  }
}

fn trace_back(passer: [Zone?], shooter: Zone) -> List<Zone> {
  proved require passer.size == pitch.zone_count
  claim every i in 1..result.size { passer[result[i]] == result[i - 1] }

  var stops: List<Zone> = [shooter]
  while passer[stops[0]] is some(before) { stops.insert(0, before) }

  stops
}
