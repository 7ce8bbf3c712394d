// What a plan changes: its forecast, beside that of the same opponent with nothing painted.
import ./comparison { outcome_against, share_prevented }
import ./counts { Counts }
import ./defense { Chain }
import ./forecast { Forecast }
import ./opponent { Opponent }
import ./pitch { Zone }
import ./plan { Plan }

// Any fewer would be shown as none.
const least_visible_touches = 0.0005

pub type Analysis { pub readonly planned: Forecast, pub readonly unpainted: Forecast }

pub fn Analysis.new(opponent: Opponent, plan: Plan) -> Analysis {
  claim identical(result.planned, Forecast(Chain(opponent, plan)))
  claim identical(result.unpainted, Forecast(Chain(opponent, Plan(0))))

  // The table works out less than this does, but the two never disagree about a plan.
  claim identical(result.planned.outcome, outcome_against(opponent, plan))
  claim identical(result.unpainted.outcome, outcome_against(opponent, Plan(0)))

  Analysis {
    planned: Forecast(Chain(opponent, plan)),
    unpainted: Forecast(Chain(opponent, Plan(0))),
  }
}

pub fn Analysis.prevented(self) -> F64 {
  share_prevented(@unpainted.outcome.goal, @planned.outcome.goal)
}

pub fn Analysis.prevented_in(self, zone: Zone) -> F64 {
  share_prevented(@unpainted.danger[zone], @planned.danger[zone])
}

// How many more times they have the ball in a zone, in an average possession.
pub fn Analysis.extra_touches(self, zone: Zone) -> F64 {
  @planned.touches[zone] - @unpainted.touches[zone]
}

// The zones where we win the ball most often, best first.
pub fn Analysis.likeliest_wins(self) -> List<Zone> {
  top_three(pitch.zones, zone => @planned.wins[zone])
}

// The zones that see more of the ball because of the plan, ranked by the danger that this adds.
pub fn Analysis.open_spaces(self) -> List<Zone> {
  busier = pitch.zones.filter(zone => @extra_touches(zone) >= least_visible_touches)
  top_three(busier, zone => @extra_touches(zone) * @planned.danger[zone])
}

// The share of their touches that are in zones with too few recorded actions.
pub fn Analysis.uncertain_share(self, seen: Counts) -> F64 {
  seen.uncertain_zones().sum(zone => @planned.touches[zone]) / @planned.touches.sum()
}

fn top_three(zones: [Zone], score: fn(Zone) -> F64) -> List<Zone> {
  var ranked = zones.sorted_by(zone => -score(zone))
  ranked.truncate(3)
  ranked
}
