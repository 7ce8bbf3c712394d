// What the pitch is showing.
import ../rules/analysis { Analysis }
import ../rules/heat_map { HeatMap }
import ../rules/pitch { Zone }
import ../rules/route
import ./plans
import ./scouting

pub var map = HeatMap.danger

// The most dangerous route starts here.
pub var ball = pitch.goal_kick_zone

// The zone that the pointer is over, or that has the focus.
var pointed_at: Zone? = none

pub live inspected = @pointed_at else @ball
pub live analysis = Analysis(scouting.opponent, plans.open)
pub live cells = @map.cells(@analysis)
pub live worst_route = route.most_dangerous(scouting.opponent, @analysis.planned.chain, @ball)
pub live unpainted_route = route.most_dangerous(scouting.opponent, @analysis.unpainted.chain, @ball)

pub fn show(chosen: HeatMap) { @map = chosen }
pub fn place_ball(zone: Zone) { @ball = zone }
pub fn point_at(zone: Zone?) { @pointed_at = zone }
