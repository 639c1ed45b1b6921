// Ordered rules, and which of them applies.

import ./comparison { Comparison, Fields, Verdict, verdict_from }
import ./line { Tick, last_tick }

// A rule holds when all of its comparisons do, so one that has none always holds.
pub data Rule<Outcome: Owned> { when: List<Comparison>, outcome: Outcome }

pub spec fn Rule.has_values(self, fields: Fields, tick: Int) -> Bool {
  every part in @when { part.has_values(fields, tick) }
}

pub spec fn Rule.is_true(self, fields: Fields, tick: Int) -> Bool {
  every part in @when { part.is_true(fields, tick) }
}

fn Rule.verdict(self, fields: Fields, first: Tick) -> Verdict {
  proved require @has_values(fields, first)
  claim first <= result.last
  claim every tick in first..=result.last { @is_true(fields, tick) == result.holds }

  var last = last_tick
  for part in @when {
    verdict = verdict_from(part, fields, first)
    if not verdict.holds { return verdict }
    last = min(last, verdict.last)
  }

  Verdict { holds: true, last }
}

// The position of the first rule that holds, if any does, and a tick through which that's sure to
// stay so.
pub data Winner { index: Size?, last: Tick }

pub spec fn wins<Outcome: Owned>(
  index: Size?,
  rules: [Rule<Outcome>],
  fields: Fields,
  tick: Int,
) -> Bool {
  match index {
    some(at) => at < rules.size
      and rules[at].is_true(fields, tick)
      and every earlier in 0..at { not rules[earlier].is_true(fields, tick) }
    none => every rule in rules { not rule.is_true(fields, tick) }
  }
}

// The latest verdict on each rule, if it has had one. A search moves forward in time, and only
// solves a rule again once its verdict has run out.
pub type Verdicts = List<Verdict?>

pub spec fn are_right_from<Outcome: Owned>(
  known: [Verdict?],
  rules: [Rule<Outcome>],
  fields: Fields,
  first: Int,
) -> Bool {
  known.size == rules.size and every index in 0..rules.size {
    if known[index] is some(verdict) {
      every tick in first..=verdict.last { rules[index].is_true(fields, tick) == verdict.holds }
    }
  }
}

pub fn winner_from<Outcome: Owned>(
  rules: [Rule<Outcome>],
  fields: Fields,
  first: Tick,
  edit known: Verdicts,
) -> Winner {
  // `are_right_from` says this too, but a user's release needs it here to prove the index below.
  require known.size == rules.size
  proved require every rule in rules { rule.has_values(fields, first) }
  proved require are_right_from(known, rules, fields, first)
  claim first <= result.last and are_right_from(known, rules, fields, first)
  claim if result.index is some(index) { index < rules.size }
  claim every tick in first..=result.last { wins(result.index, rules, fields, tick) }

  var last = last_tick
  for index, rule in rules {
    invariant every earlier in 0..index {
      every tick in first..=last { not rules[earlier].is_true(fields, tick) }
    }

    verdict = match known[index] {
      some(kept) if first <= kept.last => kept
      else => rule.verdict(fields, first)
    }

    known[index] = verdict
    last = min(last, verdict.last)
    if verdict.holds { return Winner { index, last } }
  }

  Winner { index: none, last }
}
