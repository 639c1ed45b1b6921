// Whether all of a rule's comparisons hold, and for how long.
//
// A search moves forward in time, and keeps each verdict until it runs out. One false comparison is
// enough to make a rule false, so the search follows just that one, which is called the lead. As
// the lead's verdicts run out, the others take turns to challenge it, and one that's false for
// longer takes over. So a comparison that stays false is found wherever it stands, and yet a busy
// lead doesn't cost a look at all the rest.
//
// Those are only searched when the lead holds. They're split into the middle one and the halves on
// either side, and each half is split in the same way. How long a group holds is kept at its
// middle, so when one comparison's verdict runs out, only the groups that it's in are looked at
// again.

import ./comparison { Comparison, Fields, Verdict, verdict_from }
import ./line { Tick, last_tick }

// Once a lead has beaten all the others, it's only challenged at one in this many of its verdicts.
// A challenge at each would double the cost of a rule whose comparisons are all busy.
const challenge_interval = 16

// A rule's comparisons, with what's known of each.
pub type Condition {
  parts: [Comparison],
  known: List<Kept>,
  lead: Size = 0,
  challenger: Size = 0,
  streak: Int = 0,  // The lead's verdicts since it took over, less any whole intervals.
}
  where known.size == parts.size
    and (parts.size == 0 or (lead < parts.size and challenger < parts.size))

// A comparison's own verdict, and a tick through which the group that has it in the middle holds.
type Kept { verdict: Verdict? = none, group_last: Tick? = none }

pub fn Condition.new(parts: [Comparison]) -> Condition {
  Condition { parts, known: List.filled(parts.size, Kept {}) }
}

// It's about these comparisons, and knows nothing of them yet.
pub spec fn Condition.is_blank(self, parts: [Comparison]) -> Bool {
  identical(@parts, parts) and @known.all(kept => kept.verdict is none and kept.group_last is none)
}

// It's about these comparisons, and all that it knows of them at this tick is right.
pub spec fn Condition.is_right(self, parts: [Comparison], fields: Fields, tick: Int) -> Bool {
  identical(@parts, parts)
    and verdicts_are_right(@known, @parts, fields, tick)
    and groups_are_right(@known, @parts, fields, tick)
}

pub fn Condition.verdict(edit self, fields: Fields, first: Tick) -> Verdict {
  spec parts = old @parts

  proved require every part in @parts { part.has_values(fields, first) }
  proved require every tick in first..=last_tick { @is_right(@parts, fields, tick) }
  claim every tick in first..=last_tick { @is_right(parts, fields, tick) }
  claim succeeds
    and first <= result.last
    and every tick in first..=result.last { all_hold(parts, fields, tick) == result.holds }

  if @parts.is_empty() { return Verdict { holds: true, last: last_tick } }
  if @known[@lead].verdict is some(kept) and first <= kept.last and not kept.holds { return kept }

  var leading = verdict_on(@parts, @lead, fields, first, edit @known)
  if leading.holds {
    holding = holding_from(@parts, fields, first, edit @known)
    if holding.count >= @parts.size { return Verdict { holds: true, last: holding.last } }

    (@lead, @streak) = (holding.count, 0)
    leading = verdict_on(@parts, @lead, fields, first, edit @known)
  }

  challenger = @next_challenger() else return leading
  challenge = verdict_on(@parts, challenger, fields, first, edit @known)
  if challenge.holds or challenge.last <= leading.last { return leading }

  (@lead, @streak) = (challenger, 0)
  challenge
}

// Counts one of the lead's verdicts, and says whose turn it is to challenge that, if anyone's.
fn Condition.next_challenger(edit self) -> Size? {
  require @parts.size > 0
  claim if result is some(index) { index < @parts.size }

  @streak = if @streak < @parts.size + challenge_interval - 1 { @streak + 1 } else { @parts.size }
  if @streak > @parts.size { return none }

  challenger = @challenger
  @challenger = (challenger + 1) % @parts.size
  challenger
}

// A comparison's verdict, which is only worked out if the one that's kept has run out.
fn verdict_on(
  parts: [Comparison],
  index: Size,
  fields: Fields,
  first: Tick,
  edit known: [Kept],
) -> Verdict {
  require known.size == parts.size, index < parts.size
  proved require parts[index].has_values(fields, first)
  proved require are_right_from(known, parts, fields, first)
  claim are_right_from(known, parts, fields, first)
  claim succeeds
    and first <= result.last
    and every tick in first..=result.last { parts[index].is_true(fields, tick) == result.holds }

  if known[index].verdict is some(kept) and first <= kept.last { return kept }

  verdict = verdict_from(parts[index], fields, first)
  known[index].verdict = verdict
  verdict
}

// How many of a group's comparisons come before its first false one. Those all hold through `last`.
type Holding { count: Size, last: Tick }

fn holding_from(parts: [Comparison], fields: Fields, first: Tick, edit known: [Kept]) -> Holding {
  require known.size == parts.size
  proved require every part in parts { part.has_values(fields, first) }
  proved require are_right_from(known, parts, fields, first)
  claim are_right_from(known, parts, fields, first)
  claim if succeeds { result.count <= parts.size }
  claim succeeds and first <= result.last
  claim succeeds
    and if result.count < parts.size {
      not parts[result.count].is_true(fields, first)
    } else {
      every tick in first..=result.last { all_hold(parts, fields, tick) }
    }

  decreases parts.size

  if parts.is_empty() { return Holding { count: 0, last: last_tick } }

  middle = parts.size / 2
  after = middle + 1
  if known[middle].group_last is some(kept) and first <= kept {
    return Holding { count: parts.size, last: kept }
  }

  earlier = holding_from(parts[..middle], fields, first, edit known[..middle])
  if earlier.count < middle { return earlier }

  own = verdict_on(parts, middle, fields, first, edit known)
  if not own.holds { return earlier }

  later = holding_from(parts[after..], fields, first, edit known[after..])
  count = after + later.count
  last = min(earlier.last, min(own.last, later.last))
  if count == parts.size { known[middle].group_last = last }
  Holding { count, last }
}

spec fn all_hold(parts: [Comparison], fields: Fields, tick: Int) -> Bool {
  every part in parts { part.is_true(fields, tick) }
}

spec fn are_right_from(known: [Kept], parts: [Comparison], fields: Fields, first: Int) -> Bool {
  every tick in first..=last_tick {
    verdicts_are_right(known, parts, fields, tick) and groups_are_right(known, parts, fields, tick)
  }
}

// Each verdict that hasn't run out by this tick is right about its comparison.
spec fn verdicts_are_right(known: [Kept], parts: [Comparison], fields: Fields, tick: Int) -> Bool {
  known.size == parts.size and every index in 0..parts.size {
    if known[index].verdict is some(kept) and tick <= kept.last {
      parts[index].is_true(fields, tick) == kept.holds
    }
  }
}

// Each group that's said to hold at this tick does.
spec fn groups_are_right(known: [Kept], parts: [Comparison], fields: Fields, tick: Int) -> Bool {
  claim if known.size == parts.size and known.all(kept => kept.group_last is none) { result }

  if known.size != parts.size { return false }
  if parts.size == 0 { return true }

  middle = parts.size / 2
  after = middle + 1
  groups_are_right(known[..middle], parts[..middle], fields, tick)
    and groups_are_right(known[after..], parts[after..], fields, tick)
    and if known[middle].group_last is some(last) and tick <= last { all_hold(parts, fields, tick) }
}
