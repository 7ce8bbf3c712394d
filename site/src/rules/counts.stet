// What a scout recorded of an opponent, zone by zone.
import json { Json }
import ./pitch { Zone, zone_count }

// A zone with fewer recorded actions than this is marked as uncertain.
pub const enough_actions = 30

// A start is a possession that began in the zone. It isn't an action.
pub type Event = pass(to: Zone) | shot | loss | start

// One match's count fits a u32, but the sum of several may not.
pub type Count = Int where 0 <= it

pub data ZoneCounts { passes: [Count; zone_count], shots: Count, losses: Count, starts: Count }

pub type Counts { pub readonly zones: List<ZoneCounts> }
  claim @zones.size == zone_count

pub Counts is Json

pub fn ZoneCounts.passes_made(self) -> Int { @passes.sum() }
pub fn ZoneCounts.actions(self) -> Int { @passes_made() + @shots + @losses }

pub fn ZoneCounts.count_of(self, event: Event) -> Count {
  match event {
    :pass(to) => @passes[to]
    :shot => @shots
    :loss => @losses
    :start => @starts
  }
}

pub fn Counts.new() -> Counts {
  claim every zone: Zone {
    every event: Event { result.zones[zone].count_of(event) == 0 }
  }

  nothing = ZoneCounts { passes: [0; zone_count], shots: 0, losses: 0, starts: 0 }
  Counts { zones: List.filled(zone_count, nothing) }
}

// Returns false, and records nothing, if the count would become too large to keep.
pub fn Counts.record(edit self, zone: Zone, event: Event, times: u32) -> Bool {
  claim result == (Int(old @zones[zone].count_of(event)) + times <= u32.max_value())
  claim if not result { identical(self, old self) }
  claim every other: Zone {
    every kind: Event {
      added = if result and other == zone and kind == event { times } else { 0 }
      @zones[other].count_of(kind) == old @zones[other].count_of(kind) + added
    }
  }

  total = @zones[zone].count_of(event) + times
  if total > u32.max_value() { return false }
  match event {
    :pass(to) => @zones[zone].passes[to] = total
    :shot => @zones[zone].shots = total
    :loss => @zones[zone].losses = total
    :start => @zones[zone].starts = total
  }

  true
}

pub fn Counts.add(edit self, more: Counts, times: Count = 1) {
  claim every zone: Zone {
    every event: Event {
      @zones[zone].count_of(event)
        == old @zones[zone].count_of(event) + times * more.zones[zone].count_of(event)
    }
  }

  for zone in 0..zone_count { @zones[zone].add(more.zones[zone], times) }
}

fn ZoneCounts.add(edit self, more: ZoneCounts, times: Count) {
  claim every event: Event {
    @count_of(event) == old @count_of(event) + times * more.count_of(event)
  }

  for to in 0..zone_count { @passes[to] += times * more.passes[to] }
  @shots += times * more.shots
  @losses += times * more.losses
  @starts += times * more.starts
}

// Counts that agree on every event in every zone are the same.
pub proof fn agreeing_are_equal(a: Counts, b: Counts) {
  require every zone: Zone {
    every event: Event {
      a.zones[zone].count_of(event) == b.zones[zone].count_of(event)
    }
  }

  claim a == b

  prove every zone: Zone { a.zones[zone] == b.zones[zone] } by {
    spec (here, there) = (a.zones[zone], b.zones[zone])
    prove every to: Zone { here.passes[to] == there.passes[to] } by {
      prove here.count_of(:pass(to)) == there.count_of(:pass(to))
    }

    prove here.count_of(:shot) == there.count_of(:shot)
    prove here.count_of(:loss) == there.count_of(:loss)
    prove here.count_of(:start) == there.count_of(:start)
  }
}

// Whether `record` could have made these. Saved counts are held to this, so that no sum overflows.
pub fn Counts.fit_a_match(self) -> Bool {
  @zones.all(here => {
    max(here.shots, max(here.losses, here.starts)) <= u32.max_value()
      and here.passes.all(count => count <= u32.max_value())
  })
}

pub fn Counts.actions(self) -> Int { @zones.sum(seen => seen.actions()) }
pub fn Counts.has_shots(self) -> Bool { @zones.any(seen => seen.shots > 0) }
pub fn Counts.has_losses(self) -> Bool { @zones.any(seen => seen.losses > 0) }
pub fn Counts.has_starts(self) -> Bool { @zones.any(seen => seen.starts > 0) }

pub fn Counts.is_uncertain(self, zone: Zone) -> Bool {
  spec seen = @zones[zone]
  claim result == (seen.passes.sum(count => Int(count)) + seen.shots + seen.losses < 30)

  @zones[zone].actions() < enough_actions
}

pub fn Counts.uncertain_zones(self) -> List<Zone> {
  pitch.zones.filter(zone => @is_uncertain(zone))
}
