// The four maps, as a figure and a shade for each zone.
import ./analysis { Analysis }
import ./figures
import ./pitch { Zone }

pub table HeatMap | title: Str   | caption: Str | low: Str | high: Str {
  danger          | "Danger"     | "The chance that we concede, once they have the ball in a zone." | "0.8%" | "12%"
  prevented       | "Prevented"  | "The share of each zone's danger that the plan prevents. Below zero, it adds danger." | "−60%" | "60%"
  wins            | "Ball wins"  | "Where we win the ball, in every 100 of their possessions." | "0" | "8"
  space           | "Open space" | "The touches that they gain or lose in each zone, in every 100 possessions." | "−8" | "+8"
}

// A shade is from -1, which is as good for us as the map shows, to 1, which is as bad. The scales
// are fixed, so that a color means the same in every plan.
pub data Cell { figure: Text, shade: F64 }

pub fn HeatMap.cells(self, found: Analysis) -> List<Cell> {
  pitch.zones.map(zone => @cell(found, zone))
}

fn HeatMap.cell(self, found: Analysis, zone: Zone) -> Cell {
  match self {
    :danger => {
      danger = found.planned.danger[zone]

      // Danger climbs steeply near our goal, so only a log scale shows any of it in midfield.
      shade = (max(danger, 0.008) / 0.008).ln() / (0.12 / 0.008).ln()
      shaded(figures.percent(danger), shade)
    }
    :prevented => {
      share = found.prevented_in(zone)
      shaded(figures.prevented(share), -share / 0.6)
    }
    :wins => {
      wins = found.planned.wins[zone]
      shaded(figures.per_hundred(wins), -wins / 0.08)
    }
    :space => {
      extra = found.extra_touches(zone)
      shaded(figures.signed_per_hundred(extra), extra / 0.08)
    }
  }
}

fn shaded(figure: Str, shade: F64) -> Cell { Cell { figure, shade: shade.clamp(-1.0, 1.0) } }

// The shade at a point on the legend, which goes from 0 at its low end to 1 at its high one.
pub fn HeatMap.shade_along(self, position: F64) -> F64 {
  match self {
    :danger => position
    :prevented => 1.0 - 2.0 * position
    :wins => -position
    :space => 2.0 * position - 1.0
  }
}
