// A team that the analyst has scouted, and its matches.
import json { Json }
import unicode { name_key }
import ./counts { Counts, Event }
import ./names { is_same_name }
import ./opponent { Opponent, Reading }
import ./pitch { Zone }

pub const max_weight = 3

// How many times a ticked match counts in working out how its team plays.
pub type Weight = Int where 1 <= it <= max_weight

// A team's matches are in order of their numbers, which are given out as they're added.
pub data Match {
  name: Text,
  seen: Counts,
  is_ticked: Bool = true,
  number: Int = 0,
  weight: Weight = 1,
}

pub Match is Json

pub type Team { pub readonly name: Text, pub readonly matches: List<Match> }
  // There's always something to be up against.
  claim any one in @matches { one.is_ticked }
  // No match is there twice.
  claim are_distinct(@matches)

spec fn are_distinct(matches: [Match]) -> Bool {
  every later in 0..matches.size {
    every earlier in 0..later { not is_same_name(matches[earlier].name, matches[later].name) }
  }
}

pub fn Team.new(name: Str, match_name: Str, seen: Counts) -> Team {
  Team { name, matches: [Match { name: match_name, seen }] }
}

// Returns none if there are no matches. Two with one name are a mistake of the caller's.
pub fn Team.of(name: Str, take matches: List<Match>) -> Team? {
  claim (result is none) == (old matches).is_empty()
  claim if result is some(team) {
    team.name == name and team.matches == with_a_tick(old matches)
  }

  if matches.is_empty() { return none }
  keys = matches.map(one => name_key(one.name))
  for later in 0..keys.size {
    if keys[..later].has(keys[later]) { panic("two matches have one name") }
  }

  if not matches.any(one => one.is_ticked) {
    for edit one in matches { one.is_ticked = true }
  }

  Team { name, matches }
}

// If no tick is left, they're all ticked.
spec fn with_a_tick(matches: [Match]) -> [Match] {
  if any one in matches { one.is_ticked } {
    matches
  } else {
    matches.map(one => Match { ..one, is_ticked: true })
  }
}

pub fn Team.position_of(self, name: Str) -> Int? {
  claim match result {
    some(at) => 0 <= at < @matches.size and is_same_name(@matches[at].name, name)
    none => every one in @matches { not is_same_name(one.name, name) }
  }

  @matches.find_where(one => is_same_name(one.name, name))
}

pub fn Team.ticked(self) -> List<Match> { @matches.filter(one => one.is_ticked) }

pub fn Team.total(self) -> Counts {
  // What was recorded is exactly the sum of the ticked matches, each counted once.
  claim every zone: Zone {
    every event: Event {
      result.zones[zone].count_of(event)
        == @matches.sum(one => if one.is_ticked { one.seen.zones[zone].count_of(event) } else { 0 })
    }
  }

  var sum = Counts()
  for one in @matches {
    if one.is_ticked { sum.add(one.seen) }
  }

  sum
}

fn Team.weighted_total(self) -> Counts {
  // A ticked match counts as many times as its weight, and an unticked one counts for nothing.
  claim every zone: Zone {
    every event: Event {
      result.zones[zone].count_of(event) == @matches.sum(one => if one.is_ticked {
        one.weight * one.seen.zones[zone].count_of(event)
      } else {
        0
      })
    }
  }

  var sum = Counts()
  for one in @matches {
    if one.is_ticked { sum.add(one.seen, times: one.weight) }
  }

  sum
}

pub fn Team.is_weighted(self) -> Bool {
  claim result == not every one in @ticked() { one.weight == 1 }

  @matches.any(one => one.is_ticked and one.weight > 1)
}

// The weights change how they play, but aren't more evidence. A pass that was seen once in a match
// at ×3 was still seen once.
pub fn Team.as_opponent(self, reading: Reading) -> Opponent {
  spec played = Opponent(@weighted_total(), reading)
  claim identical(result.habits, played.habits) and identical(result.starts, played.starts)
  claim result.reading == reading

  // No weight makes a thin zone certain, or lets a route use a freak pass.
  claim result.seen == @total()

  // With every ticked match at ×1, the opponent is just what it would be with no weights.
  claim if not @is_weighted() { identical(result, Opponent(@total(), reading)) }

  (weighted, seen) = (@weighted_total(), @total())
  if not @is_weighted() {
    proof counts.agreeing_are_equal(weighted, seen)
  }

  Opponent { ..Opponent(weighted, reading), seen }
}

// Adds a match, or replaces the counts of the one that has its name. Either way it's ticked.
pub fn Team.put(edit self, name: Str, seen: Counts) {
  spec before = old @matches
  claim @name == old @name
  claim @matches.size == before.size + if old @position_of(name) is none { 1 } else { 0 }
  claim any one in @matches {
    is_same_name(one.name, name) and one.seen == seen and one.is_ticked
  }

  // No other match changes.
  claim every at, one in before { is_same_name(one.name, name) or @matches[at] == one }

  // A match that's replaced keeps its weight, and a new one is ×1.
  claim keeps_weights(before, @matches)

  if @position_of(name) is some(at) {
    @matches[at] = Match { ..@matches[at], seen, is_ticked: true }
  } else {
    @matches.push(Match { name, seen, number: @matches[@matches.size - 1].number + 1, weight: 1 })
  }
}

pub spec fn keeps_weights(before: [Match], after: [Match]) -> Bool {
  every at, one in after {
    one.weight == if at < before.size { before[at].weight } else { 1 }
  }
}

// Returns none if that was its last match.
pub fn Team.without(self, name: Str) -> Team? {
  spec others = @matches.filter(one => not is_same_name(one.name, name))
  claim (result is none) == others.is_empty()
  claim if result is some(left) { left.name == @name and left.matches == with_a_tick(others) }

  Team.of(@name, @matches.filter(one => not is_same_name(one.name, name)))
}

// The last tick can't be cleared.
pub fn Team.set_tick(edit self, name: Str, is_ticked: Bool) {
  spec before = old @matches
  spec is_allowed = is_ticked
    or any one in before { one.is_ticked and not is_same_name(one.name, name) }
  claim @name == old @name and @matches.size == before.size
  claim every at, one in before {
    @matches[at]
      == if is_allowed and is_same_name(one.name, name) { Match { ..one, is_ticked } } else { one }
  }

  at = @position_of(name) else return
  if is_ticked or @matches.any(one => one.is_ticked and not is_same_name(one.name, name)) {
    @matches[at].is_ticked = is_ticked
  }
}

pub fn Team.set_weight(edit self, name: Str, weight: Weight) {
  spec before = old @matches
  claim @name == old @name and @matches.size == before.size

  // No counts and no ticks change, and no other match's weight.
  claim every at, one in before {
    @matches[at] == if is_same_name(one.name, name) { Match { ..one, weight } } else { one }
  }

  at = @position_of(name) else return
  @matches[at].weight = weight
}

pub fn Team.rename(edit self, name: Str) {
  claim @name == name and @matches == old @matches

  @name = name
}

// Returns false if another of its matches has the name. A blank one becomes the first unused.
pub fn Team.rename_match(edit self, at: Int, typed: Str) -> Bool {
  require 0 <= at < @matches.size
  spec before = old @matches
  claim if not result { identical(self, old self) }
  claim @name == old @name and @matches.size == before.size
  claim every i, one in before {
    @matches[i] == if i == at { Match { ..one, name: @matches[i].name } } else { one }
  }

  var others = @matches.map(one => one.name)
  _ = others.remove(at)
  name = names.for_match(typed, others)
  if @position_of(name) is some(holder) and holder != at { return false }
  @matches[at].name = name
  true
}
