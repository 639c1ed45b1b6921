// Whether all of a rule's comparisons hold, and for how long.
//
// A search moves forward in time, and keeps each verdict until it runs out. The comparisons are
// split into the middle one and the halves on either side, and each half is split in the same way.
// The verdict on a group is kept at its middle, so when one comparison's verdict runs out, only the
// groups that it's in are looked at again.

import ./comparison { Comparison, Fields, Verdict, verdict_from }
import ./line { Tick, last_tick }

// A rule's comparisons, with a place for a verdict beside each.
pub type Condition { parts: [Comparison], known: List<Verdict?> } where known.size == parts.size

pub fn Condition.new(parts: [Comparison]) -> Condition {
  Condition { parts, known: List.filled(parts.size, none) }
}

// It's about these comparisons, and knows nothing of them yet.
pub spec fn Condition.is_blank(self, parts: [Comparison]) -> Bool {
  identical(@parts, parts) and @known.all(kept => kept is none)
}

// It's about these comparisons, and all that it knows of them at this tick is right.
pub spec fn Condition.is_right(self, parts: [Comparison], fields: Fields, tick: Int) -> Bool {
  identical(@parts, parts) and verdicts_are_right(@known, @parts, fields, tick)
}

pub fn Condition.verdict(edit self, fields: Fields, first: Tick) -> Verdict {
  spec parts = old @parts

  proved require every part in @parts { part.has_values(fields, first) }
  proved require every tick in first..=last_tick { @is_right(@parts, fields, tick) }
  claim every tick in first..=last_tick { @is_right(parts, fields, tick) }
  claim succeeds
    and first <= result.last
    and every tick in first..=result.last { all_hold(parts, fields, tick) == result.holds }

  verdict_on_all(@parts, fields, first, edit @known)
}

spec fn all_hold(parts: [Comparison], fields: Fields, tick: Int) -> Bool {
  every part in parts { part.is_true(fields, tick) }
}

// Each verdict that hasn't run out by this tick is right about its group.
spec fn verdicts_are_right(
  known: [Verdict?],
  parts: [Comparison],
  fields: Fields,
  tick: Int,
) -> Bool {
  claim if known.size == parts.size and known.all(kept => kept is none) { result }

  if known.size != parts.size { return false }
  if parts.size == 0 { return true }

  middle = parts.size / 2
  after = middle + 1
  verdicts_are_right(known[..middle], parts[..middle], fields, tick)
    and verdicts_are_right(known[after..], parts[after..], fields, tick)
    and if known[middle] is some(kept) and tick <= kept.last {
      all_hold(parts, fields, tick) == kept.holds
    }
}

fn verdict_on_all(
  parts: [Comparison],
  fields: Fields,
  first: Tick,
  edit known: [Verdict?],
) -> Verdict {
  require known.size == parts.size
  proved require every part in parts { part.has_values(fields, first) }
  proved require every tick in first..=last_tick { verdicts_are_right(known, parts, fields, tick) }
  claim every tick in first..=last_tick { verdicts_are_right(known, parts, fields, tick) }
  claim succeeds
    and first <= result.last
    and every tick in first..=result.last { all_hold(parts, fields, tick) == result.holds }
  decreases parts.size

  if parts.is_empty() { return Verdict { holds: true, last: last_tick } }

  middle = parts.size / 2
  after = middle + 1
  if known[middle] is some(kept) and first <= kept.last { return kept }

  var verdict = verdict_on_all(parts[..middle], fields, first, edit known[..middle])
  if verdict.holds {
    verdict = both(verdict, verdict_from(parts[middle], fields, first))
  }

  if verdict.holds {
    verdict = both(verdict, verdict_on_all(parts[after..], fields, first, edit known[after..]))
  }

  known[middle] = verdict
  verdict
}

// While one part fails, it doesn't matter how long the other holds.
fn both(holding: Verdict, next: Verdict) -> Verdict {
  if next.holds { Verdict { holds: true, last: min(holding.last, next.last) } } else { next }
}
