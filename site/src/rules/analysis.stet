// What a plan changes: its forecast, beside that of the same opponent with nothing painted.
import ./defense { Chain }
import ./forecast { Forecast }
import ./opponent { Opponent }
import ./pitch { Zone }
import ./plan { Plan }

pub type Analysis { pub readonly planned: Forecast, pub readonly unpainted: Forecast }

pub fn Analysis.new(team: Opponent, plan: Plan) -> Analysis {
  Analysis { planned: Forecast(Chain(team, plan)), unpainted: Forecast(Chain(team, Plan(0))) }
}

// The change in the chance of conceding from a zone, where -0.25 is a quarter prevented.
pub fn Analysis.danger_change(self, zone: Zone) -> F64 {
  relative_change(@unpainted.danger[zone], @planned.danger[zone])
}

// How many more times they have the ball in a zone, in an average possession.
pub fn Analysis.extra_touches(self, zone: Zone) -> F64 {
  @planned.touches[zone] - @unpainted.touches[zone]
}

pub fn relative_change(before: F64, after: F64) -> F64 {
  if before == 0.0 { 0.0 } else { after / before - 1.0 }
}
