// What the opponent does with the ball, drawn over the pitch.
import ../rules/chances
import ../rules/pitch { Point, Zone }
import ../rules/route { Route }
import ../state/board
import ../state/brush

// A rarer pass than this is left out of a zone's fan.
const least_drawn_pass = 0.015

pub view Arrows() {
  <marker
    id="arrowhead"
    viewBox="0 0 4 4"
    refX="2.6"
    refY="2"
    markerWidth="3.6"
    markerHeight="3.6"
    orient="auto"
  >
    <path d="M 0 0 L 4 2 L 0 4 L 0.8 2 z"/>
  </marker>
  if board.unpainted_route.stops != board.worst_route.stops {
    <polyline id="former-route" points={points_along(board.unpainted_route)}/>
  }
  if brush.tool == :inspect { <Fan from={board.inspected}/> }
  <RouteLine route={board.worst_route}/>
}

view RouteLine(route: Route) {
  <g id="route">
    for i in 1..route.stops.size {
      <path class="leg" d={arrow(pitch.center(route.stops[i - 1]), pitch.center(route.stops[i]))}/>
    }
    if route.chance > 0.0 and route.stops.last() is some(shooter) {
      <path class="leg shot" d={arrow(pitch.center(shooter), pitch.our_goal, end_gap: 0.6)}/>
    }
    for i, stop in route.stops key i {
      <circle
        class.ball={i == 0}
        cx={pitch.center(stop).x}
        cy={pitch.center(stop).y}
        r={if i == 0 { 1.3 } else { 0.85 }}
      />
    }
  </g>
}

// The passes from one zone, each as thick as it's likely.
view Fan(from: Zone) {
  <g id="fan">
    for to in pitch.zones {
      chance = chances.fraction(board.analysis.planned.chain.steps[from].passes[to])
      if to != from and chance >= least_drawn_pass {
        <path
          class="leg"
          data-to="{pitch.name(to)}"
          d={arrow(pitch.center(from), pitch.center(to))}
          stroke-width={min(0.12 + 5.0 * chance, 1.1)}
        />
      }
    }
  </g>
}

fn points_along(route: Route) -> Text {
  route.stops.map(stop => coordinates(pitch.center(stop))).join(" ")
}

// An arrow stops short at each end, to leave room for the dots.
fn arrow(from: Point, to: Point, end_gap: F64 = 2.0) -> Text {
  meters = from.distance(to)
  "M {coordinates(from.toward(to, 1.6 / meters))} L {coordinates(to.toward(from, end_gap / meters))}"
}

fn coordinates(point: Point) -> Text { "{point.x.to_fixed(1)},{point.y.to_fixed(1)}" }
