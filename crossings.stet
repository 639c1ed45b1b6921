// Evaluates ordered rules over quantities that grow or shrink steadily, and works out the exact
// ticks at which the outcome changes, so that a caller can sleep until then instead of polling.

pub module

// Here any claim can prove a guard, but a user's own `must not panic` makes little use of them.
// test/import.sh checks that it accepts every call too.
must not panic

import ./core/comparison { check_values }
import ./core/limits
import ./core/line
import ./core/quantity
import ./core/rule { Known, Winner, are_right_from, holds_at, nothing_known, winner_from }
import ./core/state

// A moment, in whatever unit of time you choose. Any Int will do.
pub type Tick = line.Tick

// The end of time, as far as this package looks.
pub const last_tick: Tick = line.last_tick

// The claims below that run through `last_tick` leave out no later Int.
claim last_tick == Int.max_value()

// A value that moves steadily, at a rate and within limits that may change at known ticks.
pub type Quantity = quantity.Quantity

// The number of ticks that a rate is measured over, which is at least 1.
pub type Period = line.Period

// These two are only for claims, which describe a quantity by its state at each tick.
pub type State = state.State
pub type Limits = limits.Limits

// A Map from each field's name to its Quantity.
pub type Fields = comparison.Fields

pub type Term = comparison.Term
pub type Relation = comparison.Relation
pub type Comparison = comparison.Comparison

// A rule holds when all of its comparisons do. For "or", give two rules the same outcome.
pub type Rule<Outcome: Owned> = rule.Rule<Outcome>

pub type OutOfOrder = quantity.OutOfOrder
pub type FloorAboveCeiling = limits.FloorAboveCeiling
pub type UnknownField = comparison.UnknownField
pub type NotStarted = comparison.NotStarted

// The first rule that holds gives the outcome, and `otherwise` is the outcome when none does.
pub data Rules<Outcome: Owned + Copy + Equal> { ordered: List<Rule<Outcome>>, otherwise: Outcome }

// The outcome becomes `outcome` at the tick `at`.
pub data Change<Outcome: Owned> { at: Tick, outcome: Outcome }

// The outcome at every tick from `first` through `last`.
pub data Span<Outcome: Owned> { first: Tick, last: Tick, outcome: Outcome }

// One side of a comparison, as in `field("level").below(constant(100))`.
pub fn field(name: Str) -> Term {
  claim result is :field(named) and named == name

  :field(name)
}

// All that a field's ceiling has cut off so far.
pub fn spill(name: Str) -> Term {
  claim result is :spill(named) and named == name

  :spill(name)
}

// All that a field's floor has made up so far.
pub fn shortfall(name: Str) -> Term {
  claim result is :shortfall(named) and named == name

  :shortfall(name)
}

pub fn constant(value: Int) -> Term {
  claim result == :constant(value)

  :constant(value)
}

// Every field that the rules name has a value at this tick, and so at all later ones.
pub spec fn Rules.has_values(self, fields: Fields, tick: Int) -> Bool {
  every rule in @ordered { rule.has_values(fields, tick) }
}

// Reading the rules in order, `name` is the first field that has no value at this tick.
pub spec fn Rules.first_lacks(self, name: Str, fields: Fields, tick: Int) -> Bool {
  @ordered.first_where(rule => not rule.has_values(fields, tick)) is some(rule)
    and rule.when.first_where(part => not part.has_values(fields, tick)) is some(part)
    and part.first_lacks(name, fields, tick)
}

// The refusal names the first field at fault, and that field wasn't given.
pub spec fn Rules.is_unknown(self, refusal: UnknownField, fields: Fields, tick: Int) -> Bool {
  @first_lacks(refusal.name, fields, tick) and not fields.has(refusal.name)
}

// The refusal names the first field at fault, and gives that field's start, which is still to come.
pub spec fn Rules.is_not_started(self, refusal: NotStarted, fields: Fields, tick: Int) -> Bool {
  @first_lacks(refusal.name, fields, tick)
    and fields.get(refusal.name) is some(quantity)
    and tick < refusal.start == quantity.start()
}

// The position of the first rule that holds, if any does.
pub spec fn Rules.winner(self, fields: Fields, tick: Int) -> Int? {
  @ordered.find_where(rule => rule.is_true(fields, tick))
}

// A different rule, or `otherwise`, gives the outcome at this tick than at the one before.
pub spec fn Rules.has_takeover(self, fields: Fields, tick: Int) -> Bool {
  @winner(fields, tick) != @winner(fields, tick - 1)
}

// What the rules mean. Every answer below is proved against this.
pub spec fn Rules.outcome(self, fields: Fields, tick: Int) -> Outcome {
  match @winner(fields, tick) {
    some(index) => @ordered[index].outcome
    none => @otherwise
  }
}

// `==` alone won't do in a claim, since an outcome that holds a float may not equal itself.
pub spec fn is_same<Outcome: Owned + Equal>(outcome: Outcome, other: Outcome) -> Bool {
  identical(outcome, other) or outcome == other
}

// The span has at least one tick, and gives the right outcome for each.
pub spec fn Rules.agrees_with(self, span: Span<Outcome>, fields: Fields) -> Bool {
  span.first <= span.last
    and identical(span.outcome, @outcome(fields, span.first))
    and every tick in span.first..=span.last { is_same(@outcome(fields, tick), span.outcome) }
}

// The spans run from `from` through `through`, with no gap or overlap.
pub spec fn covers<Outcome: Owned>(spans: [Span<Outcome>], from: Int, through: Int) -> Bool {
  if spans.size == 0 { return through < from }

  spans[0].first == from
    and spans[spans.size - 1].last == through
    and every index in 1..spans.size { spans[index].first == spans[index - 1].last + 1 }
}

// No span has the same outcome as the one before it.
pub spec fn neighbors_differ<Outcome: Owned + Equal>(spans: [Span<Outcome>]) -> Bool {
  every index in 1..spans.size { spans[index].outcome != spans[index - 1].outcome }
}

// Evaluates the rules directly, at one tick.
pub fn Rules.outcome_at(self, fields: Fields, tick: Tick) -> Outcome
    fails UnknownField | NotStarted {
  claim succeeds == @has_values(fields, tick)
  claim if fails UnknownField(refusal) { @is_unknown(refusal, fields, tick) }
  claim if fails NotStarted(refusal) { @is_not_started(refusal, fields, tick) }
  claim if succeeds { identical(result, @outcome(fields, tick)) }

  @check_fields(fields, tick)
  for index, rule in @ordered {
    invariant every earlier in 0..index { not @ordered[earlier].is_true(fields, tick) }

    if holds_at(rule, fields, tick) { return rule.outcome }
  }

  @otherwise
}

// Finds the earliest tick after `now` whose outcome differs from the one at `now`. Returns none if
// there's none up to and including `through`, which is as far as it looks.
pub fn Rules.next_change(
  self,
  fields: Fields,
  now: Tick,
  through: Tick = last_tick,
) -> Change<Outcome>? fails UnknownField | NotStarted {
  spec current = @outcome(fields, now)

  claim succeeds == @has_values(fields, now)
  claim if fails UnknownField(refusal) { @is_unknown(refusal, fields, now) }
  claim if fails NotStarted(refusal) { @is_not_started(refusal, fields, now) }
  claim if succeeds and result is some(change) {
    now < change.at <= through
      and identical(change.outcome, @outcome(fields, change.at))
      and change.outcome != current
      and @has_takeover(fields, change.at)
      and every tick in now..change.at { is_same(@outcome(fields, tick), current) }
  }

  claim if succeeds and result is none {
    every tick in now..=through { is_same(@outcome(fields, tick), current) }
  }

  claim terminates

  @check_fields(fields, now)
  if through <= now { return none }

  var known = nothing_known(@ordered)
  span = @longest_span(fields, now, through, edit known)
  if span.last >= through { return none }
  Change {
    at: span.last + 1,
    outcome: @outcome_of(@winner_to_crossing(fields, span.last + 1, edit known)),
  }
}

// Lists the outcomes from the tick `from` through the tick `through`, in order, with one span for
// each stretch of the same outcome. A span lasts while the outcome equals the one at its own first
// tick. The list is empty if `through` is before `from`.
pub fn Rules.timeline(
  self,
  fields: Fields,
  from: Tick,
  through: Tick = last_tick,
) -> List<Span<Outcome>> fails UnknownField | NotStarted {
  claim succeeds == @has_values(fields, from)
  claim if fails UnknownField(refusal) { @is_unknown(refusal, fields, from) }
  claim if fails NotStarted(refusal) { @is_not_started(refusal, fields, from) }
  claim if succeeds { covers(result, from, through) and neighbors_differ(result) }
  claim if succeeds {
    every span in result { @agrees_with(span, fields) }
  }

  claim if succeeds {
    every span in result { span.first == from or @has_takeover(fields, span.first) }
  }

  claim terminates

  @check_fields(fields, from)
  var spans = List<Span<Outcome>>(), first = from
  if through < from { return spans }

  var known = nothing_known(@ordered)
  loop {
    invariant from <= first <= through
      and covers(spans, from, first - 1)
      and neighbors_differ(spans)
    invariant if spans.last() is some(latest) { @outcome(fields, first) != latest.outcome }
    decreases through - first

    span = @longest_span(fields, first, through, edit known)
    last = span.last
    spans.push(span)
    if last >= through { return spans }
    first = last + 1
  }
}

// Goes from one crossing to the next, until the outcome changes or `limit` is reached.
fn Rules.longest_span(
  self,
  fields: Fields,
  first: Tick,
  limit: Tick,
  edit known: [Known],
) -> Span<Outcome> {
  require known.size == @ordered.size
  proved require @has_values(fields, first), first <= limit
  proved require are_right_from(known, @ordered, 0, fields, first)
  claim succeeds and result.first == first and result.last <= limit and @agrees_with(result, fields)
  claim if succeeds and result.last < limit {
    @has_takeover(fields, result.last + 1) and @outcome(fields, result.last + 1) != result.outcome
  }

  claim succeeds and are_right_from(known, @ordered, 0, fields, result.last + 1)
  claim terminates

  opening = @winner_to_crossing(fields, first, edit known)
  var span = Span { first, last: opening.last, outcome: @outcome_of(opening) }
  while span.last < limit {
    decreases limit - span.last

    next = @winner_to_crossing(fields, span.last + 1, edit known)

    // A rule's outcome isn't compared with itself, since a NaN would differ.
    if next.index != opening.index and @outcome_of(next) != span.outcome { return span }
    span.last = next.last
  }

  span.last = limit
  span
}

// The rule that wins at `first`, up to the next crossing or change in a field that could alter it.
fn Rules.winner_to_crossing(self, fields: Fields, first: Tick, edit known: [Known]) -> Winner {
  require known.size == @ordered.size
  proved require @has_values(fields, first), are_right_from(known, @ordered, 0, fields, first)
  claim succeeds
    and first <= result.last
    and are_right_from(known, @ordered, 0, fields, first)
    and every tick in first..=result.last {
      (@winner(fields, tick) else @ordered.size) == result.index
    }

  winner_from(@ordered, 0, fields, first, edit known)
}

fn Rules.outcome_of(self, winner: Winner) -> Outcome {
  if @ordered.get(winner.index) is some(rule) { rule.outcome } else { @otherwise }
}

// This checks even the rules that aren't reached, so that a misspelled field is refused at once,
// and not on the day when its rule first matters.
fn Rules.check_fields(self, fields: Fields, tick: Tick) {
  claim succeeds == @has_values(fields, tick)
  claim if fails UnknownField(refusal) { @is_unknown(refusal, fields, tick) }
  claim if fails NotStarted(refusal) { @is_not_started(refusal, fields, tick) }

  for rule in @ordered {
    for part in rule.when { check_values(part, fields, tick) }
  }
}
