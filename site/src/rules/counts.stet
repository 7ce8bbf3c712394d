// What a scout recorded of an opponent, zone by zone.
import json { Json }
import ./pitch { Zone, zone_count }

// A zone with fewer recorded actions than this is marked as uncertain.
pub const enough_actions = 30

// A start is a possession that began in the zone. It isn't an action.
pub type Event = pass(to: Zone) | shot | loss | start

pub data ZoneCounts { passes: [u32; zone_count], shots: u32, losses: u32, starts: u32 }

pub type Counts { pub readonly zones: List<ZoneCounts> }
  claim @zones.size == zone_count

pub Counts is Json

pub fn ZoneCounts.passes_made(self) -> Int { @passes.sum(count => Int(count)) }
pub fn ZoneCounts.actions(self) -> Int { @passes_made() + @shots + @losses }

pub fn ZoneCounts.count_of(self, event: Event) -> u32 {
  match event {
    :pass(to) => @passes[to]
    :shot => @shots
    :loss => @losses
    :start => @starts
  }
}

pub fn Counts.new() -> Counts {
  claim every zone: Zone {
    every event: Event { result.zones[zone].count_of(event) == 0 }
  }

  nothing = ZoneCounts { passes: [0; zone_count], shots: 0, losses: 0, starts: 0 }
  Counts { zones: List.filled(zone_count, nothing) }
}

// Returns false, and records nothing, if the count would become too large to keep.
pub fn Counts.record(edit self, zone: Zone, event: Event, times: u32) -> Bool {
  claim result == (Int(old @zones[zone].count_of(event)) + times <= u32.max_value())
  claim if not result { identical(self, old self) }
  claim every other: Zone {
    every kind: Event {
      added = if result and other == zone and kind == event { times } else { 0 }
      @zones[other].count_of(kind) == old @zones[other].count_of(kind) + added
    }
  }

  total = @zones[zone].count_of(event).checked_add(times) else return false
  match event {
    :pass(to) => @zones[zone].passes[to] = total
    :shot => @zones[zone].shots = total
    :loss => @zones[zone].losses = total
    :start => @zones[zone].starts = total
  }

  true
}

pub fn Counts.actions(self) -> Int { @zones.sum(seen => seen.actions()) }
pub fn Counts.has_shots(self) -> Bool { @zones.any(seen => seen.shots > 0) }
pub fn Counts.has_losses(self) -> Bool { @zones.any(seen => seen.losses > 0) }
pub fn Counts.has_starts(self) -> Bool { @zones.any(seen => seen.starts > 0) }

pub fn Counts.is_uncertain(self, zone: Zone) -> Bool {
  spec seen = @zones[zone]
  claim result == (seen.passes.sum(count => Int(count)) + seen.shots + seen.losses < 30)

  @zones[zone].actions() < enough_actions
}
