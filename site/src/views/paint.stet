// A plan, drawn as coats of paint. Each point is one more coat, a little inside the one before.
import icons { Icon }
import ../rules/pitch { Zone, zone_length, zone_width }
import ../rules/plan { Plan, Tactic }
import ./field

pub view Paint(plan: Plan) {
  <g class="paint">
    for tactic in Tactic.all {
      for coat in 1..=3 {
        covered = pitch.zones.filter(zone => plan.points(zone, tactic) >= coat)
        if not covered.is_empty() {
          <path data-tactic={tactic} data-coat={coat} d={patch(covered, 1.2 + 1.25 * F64(coat))}/>
        }
      }
    }
  </g>
}

// The filter that gives paint its rough, bright edge. A page needs it once.
pub view Bristles() {
  <filter
    id="bristles"
    filterUnits="userSpaceOnUse"
    x="0"
    y="0"
    width="105"
    height="68"
    color-interpolation-filters="sRGB"
  >
    <feTurbulence type="fractalNoise" baseFrequency="0.12 0.55" numOctaves="2" seed="4"/>
    <feDisplacementMap
      in="SourceGraphic"
      scale="1.9"
      xChannelSelector="R"
      yChannelSelector="G"
      result="rough"
    />
    <feComponentTransfer result="solid"><feFuncA type="linear" slope="6"/></feComponentTransfer>
    <feMorphology operator="erode" radius="0.26"/>
    <feComposite in="solid" operator="out"/>
    <feComposite in2="rough" operator="over"/>
  </filter>
}

pub view Mark(tactic: Tactic) {
  match tactic {
    :press => <Icon name={icons.zap}/>
    :screen => <Icon name={icons.fence}/>
    :stand_off => <Icon name={icons.shield}/>
  }
}

// The outline of some zones, in which neighbors run together. It's a box for each zone, each pair
// and each square of four.
fn patch(covered: [Zone], inset: F64) -> Text {
  var path = ""
  for zone in covered {
    for (along, across) in [(0, 0), (1, 0), (0, 1), (1, 1)] {
      corners = [(along, 0), (0, across), (along, across)]
      if not corners.all(((x, y)) => has_neighbor(covered, zone, x, y)) { continue }
      box_length = F64(along + 1) * zone_length - 2.0 * inset
      box_width = F64(across + 1) * zone_width - 2.0 * inset
      path.add(
        "M {(field.left_of(zone) + inset).to_fixed(1)} {(field.top_of(zone) + inset).to_fixed(1)} "
      )
      path.add(
        "h {box_length.to_fixed(1)} v {box_width.to_fixed(1)} h {(-box_length).to_fixed(1)} z "
      )
    }
  }

  path.trim()
}

fn has_neighbor(covered: [Zone], zone: Zone, along: Int, across: Int) -> Bool {
  pitch.zone_at(pitch.column(zone) + along, pitch.lane(zone) + across) is some(other)
    and covered.has(other)
}

expect patch([0], 2.0) == "M 2.0 2.0 h 9.1 v 9.6 h -9.1 z"
expect patch([0, 1], 2.0).contains("M 2.0 2.0 h 22.3 v 9.6")

// H1 and A2 are next to each other in the list of zones, but not on the pitch.
expect patch([7, 8], 2.0).split('M').list().size == 3
