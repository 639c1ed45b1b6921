// Ordered rules, and which of them applies.

import ./comparison { Comparison, Fields, evaluate }
import ./condition { Condition }
import ./line { Tick, last_tick }

// A rule holds when all of its comparisons do, so one that has none always holds.
pub data Rule<Outcome: Owned> { when: List<Comparison>, outcome: Outcome }

pub spec fn Rule.has_values(self, fields: Fields, tick: Int) -> Bool {
  every part in @when { part.has_values(fields, tick) }
}

pub spec fn Rule.is_true(self, fields: Fields, tick: Int) -> Bool {
  every part in @when { part.is_true(fields, tick) }
}

pub fn holds_at<Outcome: Owned>(rule: Rule<Outcome>, fields: Fields, tick: Tick) -> Bool {
  proved require rule.has_values(fields, tick)
  claim succeeds and result == rule.is_true(fields, tick)

  for part in rule.when {
    if not evaluate(part, fields, tick) { return false }
  }

  true
}

// The position of the first rule in a group that holds, or of the group's end if none does, and a
// tick through which that's sure to stay so.
pub data Winner { index: Size, last: Tick }

pub spec fn wins<Outcome: Owned>(
  index: Int,
  rules: [Rule<Outcome>],
  start: Int,
  end: Int,
  fields: Fields,
  tick: Int,
) -> Bool {
  0 <= start <= index <= end <= rules.size
    and (index == end or rules[index].is_true(fields, tick))
    and every earlier in start..index { not rules[earlier].is_true(fields, tick) }
}

// A search splits the rules into groups, as condition.stet does with comparisons. For each rule, it
// keeps the winner of the group that has that rule in its middle, and the rule's own verdicts.
pub type Known { winner: Winner?, condition: Condition }

pub fn nothing_known<Outcome: Owned>(rules: [Rule<Outcome>]) -> List<Known> {
  claim result.size == rules.size
  claim every fields: Fields { are_right_from(result, rules, 0, fields, Int.min_value()) }

  rules.map(rule => Known { winner: none, condition: Condition(rule.when) })
}

pub spec fn are_right_from<Outcome: Owned>(
  known: [Known],
  rules: [Rule<Outcome>],
  start: Int,
  fields: Fields,
  first: Int,
) -> Bool {
  every tick in first..=last_tick { are_right_at(known, rules, start, fields, tick) }
}

// Each winner and verdict that hasn't run out by this tick is right about its group.
spec fn are_right_at<Outcome: Owned>(
  known: [Known],
  rules: [Rule<Outcome>],
  start: Int,
  fields: Fields,
  tick: Int,
) -> Bool {
  claim if are_blank(known, rules, start) { result }

  if start < 0 or start + known.size > rules.size { return false }
  if known.size == 0 { return true }

  half = known.size / 2
  middle = start + half
  are_right_at(known[..half], rules, start, fields, tick)
    and are_right_at(known[half + 1..], rules, middle + 1, fields, tick)
    and known[half].condition.is_right(rules[middle].when, fields, tick)
    and if known[half].winner is some(kept) and tick <= kept.last {
      wins(kept.index, rules, start, start + known.size, fields, tick)
    }
}

spec fn are_blank<Outcome: Owned>(known: [Known], rules: [Rule<Outcome>], start: Int) -> Bool {
  0 <= start <= rules.size - known.size and every index in 0..known.size {
    known[index].winner is none and known[index].condition.is_blank(rules[start + index].when)
  }
}

// Finds the winner of the group of rules that begins at `start`, and that `known` is about.
pub fn winner_from<Outcome: Owned>(
  rules: [Rule<Outcome>],
  start: Size,
  fields: Fields,
  first: Tick,
  edit known: [Known],
) -> Winner {
  // `are_right_from` says this too, but a user's release needs it here to prove the index below.
  require start + known.size <= rules.size
  proved require every rule in rules { rule.has_values(fields, first) }
  proved require are_right_from(known, rules, start, fields, first)
  claim succeeds
    and first <= result.last
    and are_right_from(known, rules, start, fields, first)
    and every tick in first..=result.last {
      wins(result.index, rules, start, start + known.size, fields, tick)
    }

  decreases known.size

  if known.is_empty() { return Winner { index: start, last: last_tick } }

  half = known.size / 2
  if known[half].winner is some(kept) and first <= kept.last { return kept }

  middle = start + half
  var winner = winner_from(rules, start, fields, first, edit known[..half])
  if winner.index == middle {
    verdict = known[half].condition.verdict(fields, first)
    winner.last = min(winner.last, verdict.last)
    if not verdict.holds {
      later = winner_from(rules, middle + 1, fields, first, edit known[half + 1..])
      winner = Winner { index: later.index, last: min(winner.last, later.last) }
    }
  }

  known[half].winner = winner
  winner
}
