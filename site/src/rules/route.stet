// The most dangerous route: of all the ways to pass from a zone and then shoot, the one that's
// likeliest to be played and to end in a goal.
import ./chances { fraction }
import ./defense { Chain }
import ./opponent { Opponent }
import ./pitch { Zone }
import ./style

// A route keeps to passes that are at least this share of a team's habit in a zone. Every pass
// makes a route less likely, so otherwise one freak ball over the whole pitch would always win.
pub const regular_pass = 0.02

// The shot is taken from the last stop. `chance` is that of this very route, goal included.
pub data Route { stops: List<Zone>, chance: F64 }

// This is Dijkstra's search, with chances that multiply in place of lengths that add.
pub fn most_dangerous(team: Opponent, chain: Chain, start: Zone) -> Route {
  // No route rests on a pass that was seen only once, and that a typical team rarely plays.
  claim every i in 1..result.stops.size {
    (from, to) = (result.stops[i - 1], result.stops[i])
    team.seen.zones[from].passes[to] >= 2 or style.typical.habit(from).passes[to] >= 0.02
  }

  var reach = List.filled(pitch.zone_count, 0.0)
  var passer: List<Zone?> = List.filled(pitch.zone_count, none)
  var unsettled = pitch.zones
  reach[start] = 1.0
  while unsettled.max_by(zone => reach[zone]) is some(from) {
    unsettled.retain(zone => zone != from)
    for to in unsettled {
      if team.habits[from].passes[to] < regular_pass { continue }
      through = reach[from] * fraction(chain.steps[from].passes[to])
      if through > reach[to] { (reach[to], passer[to]) = (through, from) }
    }
  }

  shooter = pitch.zones.max_by(zone => reach[zone] * chain.goal_chance(zone))
    else panic("there are no zones")
  chance = reach[shooter] * chain.goal_chance(shooter)
  if chance == 0.0 { return Route { stops: [start], chance } }
  Route { stops: trace_back(passer, shooter), chance }
}

fn trace_back(passer: [Zone?], shooter: Zone) -> List<Zone> {
  var stops: List<Zone> = [shooter]
  while passer[stops[0]] is some(before) { stops.insert(0, before) }
  stops
}
