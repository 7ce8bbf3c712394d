// A button for each zone, laid over the pitch. These take the strokes and the keys.
import browser
import ../rules/defense
import ../rules/pitch { Point, Zone }
import ../state/board
import ../state/brush
import ../state/plans
import ../state/scouting
import ./hatching
import ./paint

const main_button = 0
const right_button = 2

// Tab stops at this zone alone, and the arrow keys move among the rest.
var tab_stop = pitch.goal_kick_zone

pub view Zones() {
  <div
    id="zones"
    role="group"
    aria-label="Pitch"
    on.pointermove={follow(zone_under(event), event.id)}
    on.pointerleave={if not event.touch { board.point_at(none) }}
    on.pointerup={brush.end_stroke(event.id)}
    on.pointercancel={brush.end_stroke(event.id)}
    on.contextmenu={event.prevent_default()}
  >
    for zone in pitch.zones { <ZoneButton zone={zone}/> }
  </div>
}

fn zone_under(event: PointerEvent) -> Zone? {
  pitch.zone_under(Point {
    x: event.x / event.width * pitch.length,
    y: event.y / event.height * pitch.width,
  })
}

fn follow(zone: Zone?, pointer: Int) {
  board.point_at(zone)
  brush.continue_stroke(zone, pointer)
}

fn take_focus(zone: Zone) {
  @tab_stop = zone
  board.point_at(zone)
}

view ZoneButton(zone: Zone) {
  live is_uncertain = scouting.seen.is_uncertain(zone)
  live is_exposed = defense.exposure(plans.open, zone) > 0

  // The empty on.pointermove keeps a stroke going when it leaves the pitch. A click that has no
  // count came from a key or a screen reader, and so had no stroke.
  <button
    id="zone-{pitch.name(zone)}"
    class="plain zone"
    class.uncertain={@is_uncertain}
    style.background={if @is_uncertain { hatching.on_pitch } else { none }}
    aria-label={spoken(zone, @is_uncertain, @is_exposed)}
    tabindex={if zone == @tab_stop { 0 } else { -1 }}
    on.pointerdown={press(zone, event)}
    on.pointermove={}
    on.click={if event.click_count == 0 { brush.dab(zone, brush.tool) }}
    on.focus={take_focus(zone)}
    on.blur={board.point_at(none)}
    on.keydown={press_key(zone, event)}
  >
    if @is_exposed { <span class="exposed"></span> }
    <span class="figure">
      {board.cells[zone].figure} if @is_uncertain { "?" }
    </span>
    if plans.open.efforts[zone] is some(effort) {
      <span class="marks" data-tactic={effort.tactic}>
        for _ in 0..effort.points { <paint.Mark tactic={effort.tactic}/> }
      </span>
    }
  </button>
}

fn spoken(zone: Zone, is_uncertain: Bool, is_exposed: Bool) -> Text {
  var words = "{pitch.name(zone)}, {board.map.title} {board.cells[zone].figure}"
  if plans.open.efforts[zone] is some(effort) {
    words.add(", {effort.tactic.label} {effort.points}")
  }

  if is_exposed { words.add(", exposed") }
  if is_uncertain { words.add(", uncertain") }
  words
}

action press(zone: Zone, event: PointerEvent) {
  queue if running

  brush.forget_refusal()

  // A field reports what was typed as it loses the focus. The browser would move that only after
  // the stroke has begun, and for a dragged finger not at all.
  if document.active_element?.as<HTMLInputElement>() is some(field) {
    field.blur()
    await next_draw()
  }

  board.point_at(zone)
  if event.button == main_button { brush.begin_stroke(zone, brush.tool, event.id) }
  if event.button == right_button { brush.begin_stroke(zone, :erase, event.id) }
}

fn press_key(zone: Zone, event: KeyEvent) {
  match event.key {
    "ArrowLeft" => move_focus(zone, -1, 0)
    "ArrowRight" => move_focus(zone, 1, 0)
    "ArrowUp" => move_focus(zone, 0, -1)
    "ArrowDown" => move_focus(zone, 0, 1)
    "Backspace" | "Delete" => brush.dab(zone, :erase)
    else => return
  }

  event.prevent_default()
}

fn move_focus(from: Zone, along: Int, across: Int) {
  to = pitch.zone_at(pitch.column(from) + along, pitch.lane(from) + across) else return
  Window.focus("zone-{pitch.name(to)}")
}
