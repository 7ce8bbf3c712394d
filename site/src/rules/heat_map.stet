// The four maps, as a figure and a shade for each zone.
import ./analysis { Analysis }
import ./figures
import ./pitch { Zone }

// `low` and `high` are the ends of a map's scale. They're fixed, so that a color means the same in
// every plan.
pub table HeatMap | title: Str   | caption: Str | low: F64 | high: F64 {
  danger          | "Danger"     | "The chance that we concede, once they have the ball in a zone." | 0.008 | 0.12
  prevented       | "Prevented"  | "The share of each zone's danger that the plan prevents. Below zero, it adds danger." | -0.6 | 0.6
  wins            | "Ball wins"  | "Where we win the ball, in every 100 of their possessions." | 0.0 | 0.08
  space           | "Open space" | "The touches that they gain or lose in each zone, in every 100 possessions." | -0.08 | 0.08
}

// A shade is from -1, which is as good for us as the map shows, to 1, which is as bad.
pub data Cell { figure: Text, shade: F64 }

pub fn HeatMap.cells(self, found: Analysis) -> List<Cell> {
  pitch.zones.map(zone => @cell(found, zone))
}

fn HeatMap.cell(self, found: Analysis, zone: Zone) -> Cell {
  match self {
    :danger => {
      danger = found.planned.danger[zone]

      // Danger climbs steeply near our goal, so only a log scale shows any of it in midfield.
      shade = (max(danger, @low) / @low).ln() / (@high / @low).ln()
      shaded(figures.percent(danger), shade)
    }
    :prevented => {
      share = found.prevented_in(zone)
      shaded(figures.prevented(share), -share / @high)
    }
    :wins => {
      wins = found.planned.wins[zone]
      shaded(figures.per_hundred(wins), -wins / @high)
    }
    :space => {
      extra = found.extra_touches(zone)
      shaded(figures.signed_per_hundred(extra), extra / @high)
    }
  }
}

fn shaded(figure: Str, shade: F64) -> Cell { Cell { figure, shade: shade.clamp(-1.0, 1.0) } }

// An end of the scale, as the legend writes it.
pub fn HeatMap.label(self, end: F64) -> Text {
  match self {
    :danger => figures.percent(end, places: if end < 0.01 { 1 } else { 0 })
    :prevented => figures.prevented(end)
    :wins => figures.per_hundred(end, places: 0)
    :space => figures.signed_per_hundred(end, places: 0)
  }
}

// The shade at a point on the legend, which goes from 0 at its low end to 1 at its high one.
pub fn HeatMap.shade_along(self, position: F64) -> F64 {
  match self {
    :danger => position
    :prevented => 1.0 - 2.0 * position
    :wins => -position
    :space => 2.0 * position - 1.0
  }
}
