// Helpers that several files' tests share.
import ./counts { Counts, Event }
import ./opponent { Opponent }
import ./pitch { Zone }
import ./plan { Plan }
import ./style

pub fn zone(name: Str) -> Zone { pitch.named(name) else panic("no zone has that name") }

// The same zone on the other wing.
pub fn mirrored(original: Zone) -> Zone {
  (pitch.lanes - 1 - pitch.lane(original)) * pitch.columns + pitch.column(original)
}

// Counts from rows of a zone's name, what happened there, and how often.
pub fn counts_of(rows: [(Str, Event, u32)]) -> Counts {
  var seen = Counts()
  for (name, event, times) in rows {
    if not seen.record(zone(name), event, times) { panic("that count is too large") }
  }

  seen
}

// A plan with a point for each time that a zone is named, as in `press: "B2 B2 C3"`.
pub fn plan_of(press: Str = "", screen: Str = "", stand_off: Str = "") -> Plan {
  var painted = Plan(plan.max_budget)
  painted.paint_named(:press, press)
  painted.paint_named(:screen, screen)
  painted.paint_named(:stand_off, stand_off)
  painted
}

pub fn plan_from(dabs: [(Zone, plan.Tactic)]) -> Plan {
  var painted = Plan(plan.max_budget)
  for (place, tactic) in dabs { _ = painted.paint(place, tactic) }
  painted
}

// A team that starts in A3, and has the same few options wherever it is. From each zone it loses
// the ball one time in five, and otherwise passes to D3 or D1 alike. In D3 half of those
// passes are shots instead.
pub fn simple_opponent(reading: opponent.Reading) -> Opponent {
  passes = pitch.zones.map(to => if pitch.name(to) is "D3" | "D1" { 0.4 } else { 0.0 })
  var habits = List.filled(pitch.zone_count, style.Habit { passes, shot: 0.0, loss: 0.2 })
  habits[zone("D3")] = style.Habit {
    passes: passes.map(share => share / 2.0),
    shot: 0.4,
    loss: 0.2,
  }

  starts = pitch.zones.map(start => if start == zone("A3") { 1.0 } else { 0.0 })

  // Every pass has been seen twice, so it's the habits alone that decide a route.
  var seen = Counts()
  for from in pitch.zones {
    for to in pitch.zones { _ = seen.record(from, :pass(to), 2) }
  }

  Opponent { seen, habits, starts, reading }
}

pub const riverside_events = """
  match,team,type,x,y,end_x,end_y,outcome
  Home,Riverside,pass,6,40,30,16,
  Home,Riverside,carry,30,16,33,18,
  Home,Riverside,carry,33,18,50,15,
  Home,Riverside,pass,50,15,104.9,40,complete
  Home,Hillcrest,pass,20,20,40,40,
  Home,Riverside,duel,,,,,
  Home,Riverside,goal,108,40,,,
  Home,Riverside,pass,60,80,121,80,out
  Away,Riverside,Pass,0,0,120,80,
  Away,Riverside,lost,120,80,,,
  """
