// What the pitch is showing.
import ../rules/analysis { Analysis }
import ../rules/heat_map { HeatMap }
import ./plans
import ./scouting

pub var map = HeatMap.danger

pub live analysis = Analysis(scouting.team, plans.open)
pub live cells = @map.cells(@analysis)

pub fn show(chosen: HeatMap) { @map = chosen }
