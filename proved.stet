// Laws about several calls, worded as a caller sees them. This file is only here for its proofs,
// and the package's users can't import it.

import ./crossings {
  Comparison, Fields, Period, Quantity, Rule, Rules, Span, State, Term, Tick, constant, covers,
  field, last_tick, neighbors_differ, shortfall, spill,
}

// Rules whose outcome is whether one comparison holds.
fn whether(take comparison: Comparison) -> Rules<Bool> {
  Rules { ordered: [Rule { when: [comparison], outcome: true }], otherwise: false }
}

// The next five laws follow a comparison from the words that build it to the outcome. They hold
// it against plain numbers, so they'd also catch a mistake in `Comparison.is_true`.
pub proof fn a_field_compares_with_a_constant(fields: Fields, name: Str, limit: Int, tick: Tick) {
  claim if fields.get(name) is some(level) and level.start() <= tick {
    compare_as(field(name), constant(limit), fields, tick, level.scaled(tick), limit * level.per)
  }
}

pub proof fn a_constant_compares_with_a_field(fields: Fields, limit: Int, name: Str, tick: Tick) {
  claim if fields.get(name) is some(level) and level.start() <= tick {
    compare_as(constant(limit), field(name), fields, tick, limit * level.per, level.scaled(tick))
  }
}

pub proof fn two_fields_compare(fields: Fields, left: Str, right: Str, tick: Tick) {
  claim if fields.get(left) is some(a) and fields.get(right) is some(b) {
    if a.start() <= tick and b.start() <= tick {
      compare_as(
        field(left),
        field(right),
        fields,
        tick,
        a.scaled(tick) * b.per,
        b.scaled(tick) * a.per,
      )
    }
  }
}

pub proof fn two_constants_compare(fields: Fields, left: Int, right: Int, tick: Tick) {
  claim compare_as(constant(left), constant(right), fields, tick, left, right)
}

// The other side may be a constant, a field or another total.
pub proof fn totals_compare_on_either_side(fields: Fields, name: Str, other: Term, tick: Tick) {
  require other.has_value(fields, tick)

  claim if fields.get(name) is some(level) and level.start() <= tick {
    spilled = level.state(tick).spill * other.denominator(fields)
    unmet = level.state(tick).shortfall * other.denominator(fields)
    theirs = other.numerator(fields, tick) * level.per
    compare_as(spill(name), other, fields, tick, spilled, theirs)
      and compare_as(other, spill(name), fields, tick, theirs, spilled)
      and compare_as(shortfall(name), other, fields, tick, unmet, theirs)
      and compare_as(other, shortfall(name), fields, tick, theirs, unmet)
  }
}

// By each of the six words, `left` compares with `right` as the number `a` does with `b`.
spec fn compare_as(left: Term, right: Term, fields: Fields, tick: Tick, a: Int, b: Int) -> Bool {
  whether(left.below(right)).outcome(fields, tick) == (a < b)
    and whether(left.at_most(right)).outcome(fields, tick) == (a <= b)
    and whether(left.equal_to(right)).outcome(fields, tick) == (a == b)
    and whether(left.other_than(right)).outcome(fields, tick) == (a != b)
    and whether(left.at_least(right)).outcome(fields, tick) == (a >= b)
    and whether(left.above(right)).outcome(fields, tick) == (a > b)
}

// The package's claims all rest on `Rules.outcome`. This says what direct evaluation gives without
// it.
pub fn first_rule_wins(rules: Rules<Text>, fields: Fields, tick: Tick) -> Text {
  spec ordered = rules.ordered

  claim if succeeds {
    every index in 0..ordered.size {
      if ordered[index].is_true(fields, tick) {
        result == ordered[index].outcome
          or any earlier in 0..index { ordered[earlier].is_true(fields, tick) }
      }
    }
  }

  claim if succeeds {
    result == rules.otherwise or any rule in ordered { rule.is_true(fields, tick) }
  }

  rules.outcome_at(fields, tick)
}

// Whoever sleeps until the next change would have seen nothing new by polling in the meantime.
pub proof fn sleeping_misses_nothing(rules: Rules<Text>, fields: Fields, now: Tick, poll: Tick) {
  require rules.has_values(fields, now), now <= poll

  claim rules.outcome_at(fields, poll) == rules.outcome_at(fields, now)
    or (rules.next_change(fields, now) is some(change) and change.at <= poll)
}

pub proof fn nobody_wakes_for_nothing(rules: Rules<Text>, fields: Fields, now: Tick) {
  require rules.has_values(fields, now)

  claim if rules.next_change(fields, now) is some(change) {
    rules.outcome_at(fields, change.at) != rules.outcome_at(fields, change.at - 1)
  }
}

// With a last tick, no change is missed through that tick, and none after it is reported.
pub proof fn a_last_tick_hides_only_what_follows(
  rules: Rules<Text>,
  fields: Fields,
  now: Tick,
  through: Tick,
) {
  require rules.has_values(fields, now)

  claim if rules.next_change(fields, now) is some(change) and change.at <= through {
    rules.next_change(fields, now, through) == some(change)
  } else {
    rules.next_change(fields, now, through) is none
  }
}

// Looking any tick up in the timeline finds a span, and gives the same as direct evaluation.
pub fn look_up_in_timeline(
  rules: Rules<Text>,
  fields: Fields,
  from: Tick,
  through: Tick,
  tick: Tick,
) -> Text? {
  require from <= tick <= through
  claim if rules.has_values(fields, from) {
    succeeds and result == some(rules.outcome_at(fields, tick))
  }

  spans = rules.timeline(fields, from, through)

  // The timeline claims that each span is right. It has no gaps, so one of them has this tick.
  proof some_span_has(spans, from, through, tick)
  spans.first_where(span => span.first <= tick <= span.last)?.outcome
}

proof fn some_span_has(spans: [Span<Text>], from: Int, through: Int, tick: Int) {
  require covers(spans, from, through), from <= tick <= through
  claim any span in spans { span.first <= tick <= span.last }

  final = spans[spans.size - 1]
  if tick < final.first {
    some_span_has(spans[..spans.size - 1], from, final.first - 1, tick)
  }
}

pub fn the_order_of_comparisons_alters_no_answer(
  a: Rules<Text>,
  b: Rules<Text>,
  fields: Fields,
  now: Tick,
  through: Tick,
) -> Bool {
  proved require differ_only_in_order(a, b)
  claim if a.has_values(fields, now) { succeeds and result }

  ours = a.timeline(fields, now, through)
  prove b.has_values(fields, now)
  theirs = b.timeline(fields, now, through)
  prove every tick: Int { a.outcome(fields, tick) == b.outcome(fields, tick) }
  proof a_timeline_is_unique(a, fields, ours, theirs, now, through)
  ours == theirs
    and a.outcome_at(fields, now) == b.outcome_at(fields, now)
    and a.next_change(fields, now, through) == b.next_change(fields, now, through)
}

spec fn differ_only_in_order(a: Rules<Text>, b: Rules<Text>) -> Bool {
  a.otherwise == b.otherwise
    and a.ordered.size == b.ordered.size
    and every index, rule in a.ordered {
      rule.outcome == b.ordered[index].outcome and is_permutation(rule.when, b.ordered[index].when)
    }
}

proof fn a_timeline_is_unique(
  rules: Rules<Text>,
  fields: Fields,
  a: [Span<Text>],
  b: [Span<Text>],
  from: Int,
  through: Int,
) {
  require covers(a, from, through),
    neighbors_differ(a),
    every span in a { rules.agrees_with(span, fields) }
  require covers(b, from, through),
    neighbors_differ(b),
    every span in b { rules.agrees_with(span, fields) }
  claim a == b

  if a.size > 1 and b.size > 1 {
    a_timeline_is_unique(rules, fields, a[1..], b[1..], a[1].first, through)
  }
}

// The next two laws are for any two sides, whatever changes they've had. Each says both that a tie
// on a tick fires the equality, and that nothing else does.
pub proof fn the_next_change_is_the_first_tie(
  left: Term,
  right: Term,
  fields: Fields,
  now: Tick,
  tick: Tick,
) {
  require left.has_value(fields, now), right.has_value(fields, now)
  require not are_tied(left, right, fields, now), now <= tick

  spec rules = whether(left.equal_to(right))

  claim if rules.next_change(fields, now) is some(change) {
    change.outcome and are_tied(left, right, fields, change.at)
  }

  claim if are_tied(left, right, fields, tick) {
    rules.next_change(fields, now) is some(change) and change.at <= tick
  }

  prove rules.has_values(fields, now) and not rules.outcome(fields, now)
  prove rules.outcome(fields, tick) == are_tied(left, right, fields, tick)
}

pub proof fn the_timeline_shows_just_the_ties(left: Term, right: Term, fields: Fields, from: Tick) {
  require left.has_value(fields, from), right.has_value(fields, from)

  claim every span in whether(left.equal_to(right)).timeline(fields, from) {
    every tick in span.first..=span.last { span.outcome == are_tied(left, right, fields, tick) }
  }
}

spec fn are_tied(left: Term, right: Term, fields: Fields, tick: Int) -> Bool {
  left.numerator(fields, tick) * right.denominator(fields)
    == right.numerator(fields, tick) * left.denominator(fields)
}

// Returns the tick at which a steady level comes to equal a target. It does so if the rate takes it
// exactly there in a whole number of ticks, and otherwise never.
pub fn equality_fires_at(start: Tick, value: Int, rate: Int, per: Period, target: Int) -> Tick? {
  require value != target
  claim succeeds
  claim if succeeds and result is some(tick) { rate * (tick - start) == (target - value) * per }
  claim if succeeds {
    every tick in start..=Int.max_value() {
      if rate * (tick - start) == (target - value) * per { result == some(tick) }
    }
  }

  var fields = Fields()
  fields["level"] = Quantity(start, value, rate, per)
  rule = Rule<Int> { when: [field("level").equal_to(constant(target))], outcome: 1 }
  rules = Rules<Int> { ordered: [rule], otherwise: 0 }
  rules.next_change(fields, start)?.at
}

// The numbers that a caller gives for a level whose rate changes once.
pub data Course { start: Tick, value: Int, rate: Int, per: Period, turn: Tick, later_rate: Int }
  where start <= turn

// The exact value times `per`, worked out from those numbers alone.
spec fn Course.scaled(self, tick: Int) -> Int {
  if tick < @turn {
    @value * @per + @rate * (tick - @start)
  } else {
    @value * @per + @rate * (@turn - @start) + @later_rate * (tick - @turn)
  }
}

spec fn Course.meets(self, other: Course, tick: Int) -> Bool {
  @scaled(tick) * other.per == other.scaled(tick) * @per
}

fn Course.quantity(self) -> Quantity {
  claim succeeds
  claim if succeeds {
    result.start() == @start
      and result.per == @per
      and every tick in @start..=Int.max_value() { result.scaled(tick) == @scaled(tick) }
  }

  var quantity = Quantity(@start, @value, @rate, @per)
  quantity.set_rate(@turn, @later_rate)
  quantity
}

// Returns the first whole tick at which two levels meet. Each has its own start, period and turn.
pub fn levels_meet_at(a: Course, b: Course, now: Tick) -> Tick? {
  require a.start <= now, b.start <= now
  proved require not a.meets(b, now)
  claim succeeds
  claim if succeeds and result is some(tick) { now < tick and a.meets(b, tick) }
  claim if succeeds {
    every tick in now..=Int.max_value() {
      if a.meets(b, tick) { result is some(found) and found <= tick }
    }
  }

  var fields = Fields()
  fields["a"] = a.quantity()
  fields["b"] = b.quantity()
  rules = whether(field("a").equal_to(field("b")))
  prove every tick in now..=Int.max_value() { rules.outcome(fields, tick) == a.meets(b, tick) }
  rules.next_change(fields, now)?.at
}

// The claims on a quantity's changes all rest on `State.cut`. The next four laws say what a caller
// relies on without it.
pub proof fn a_quantity_is_within_its_limits(level: Quantity, tick: Tick) {
  require level.start() <= tick

  spec limits = level.state(tick).limits

  claim if limits.floor is some(floor) { level.scaled(tick) >= floor * level.per }
  claim if limits.ceiling is some(ceiling) { level.scaled(tick) <= ceiling * level.per }
}

// Each tick's movement goes to the value or to a total, and only to a total if the value ends on
// that limit. So a quantity isn't held back early, and has no debt to work off.
pub proof fn only_a_limit_holds_a_quantity_back(level: Quantity, tick: Tick) {
  require level.latest_change() <= tick < last_tick

  spec now = level.state(tick)
  spec next = level.state(tick + 1)

  claim next.rate == now.rate and next.limits == now.limits
  claim accounted_for(level, tick + 1) == accounted_for(level, tick) + now.rate
  claim next.spill == now.spill
    or (now.limits.ceiling is some(ceiling) and next.value == ceiling * level.per)
  claim next.shortfall == now.shortfall
    or (now.limits.floor is some(floor) and next.value == floor * level.per)
  claim (now.rate > 0 or next.spill == now.spill)
    and (now.rate < 0 or next.shortfall == now.shortfall)
}

pub fn a_new_value_is_only_a_reading(edit level: Quantity, at: Tick, value: Int, overriding: Bool) {
  spec before = (old level).state(at)
  spec allowed =
    min(max(value, before.limits.floor else value), before.limits.ceiling else Int.max_value())

  claim if succeeds {
    level.state(at) == State { ..before, value: allowed * level.per }
  }

  level.set_value(at, value, overriding)
}

// Whatever a quantity's past, it's then changed by just what its rates and deliveries give, less
// the spill, plus the shortfall, until it's given a new value.
pub fn nothing_goes_missing(edit level: Quantity, steps: [Step]) {
  spec before = old level

  claim if succeeds { adds_up(level, before, steps) }

  for done, step in steps {
    invariant level.per == before.per and level.start() == before.start()
    invariant before.latest_change() <= level.latest_change()
    invariant level.state(last_tick).rate == rate_after(before, steps[..done])
    invariant adds_up(level, before, steps[..done])

    match step.action {
      :rate(rate) => level.set_rate(step.at, rate)
      :delivery(amount) => level.deliver(step.at, amount)
      :limits(floor, ceiling) => level.set_limits(step.at, floor, ceiling)
    }
  }
}

// Any change but a new value.
pub data Step { at: Tick, action: Action }
pub type Action = rate(Int) | delivery(Int) | limits(Int?, Int?)

spec fn adds_up(level: Quantity, before: Quantity, steps: [Step]) -> Bool {
  opening = accounted_for(before, before.latest_change())
  every tick in before.latest_change()..=last_tick {
    accounted_for(level, tick) == opening + given(before, steps, tick)
  }
}

spec fn accounted_for(level: Quantity, tick: Int) -> Int {
  level.scaled(tick) + level.state(tick).spill - level.state(tick).shortfall
}

// What the rates and deliveries have given by this tick, times `per`.
spec fn given(before: Quantity, steps: [Step], tick: Int) -> Int {
  step = steps.last() else return rate_after(before, steps) * (tick - before.latest_change())
  earlier = steps[..steps.size - 1]
  if tick < step.at { return given(before, earlier, tick) }

  delivered = if step.action is :delivery(amount) { amount * before.per } else { 0 }
  given(before, earlier, step.at) + delivered + rate_after(before, steps) * (tick - step.at)
}

spec fn rate_after(before: Quantity, steps: [Step]) -> Int {
  step = steps.last() else return before.state(last_tick).rate
  if step.action is :rate(rate) { rate } else { rate_after(before, steps[..steps.size - 1]) }
}

// Any of the four changes, ordinary or overriding.
pub data Request { at: Tick, kind: Kind, overriding: Bool }
pub type Kind = rate(Int) | value(Int) | delivery(Int) | limits(Int?, Int?)

// Returns false if the change is refused.
fn offer(edit level: Quantity, request: Request) -> Bool {
  Request { at, kind, overriding } = request
  {
    match kind {
      :rate(rate) => level.set_rate(at, rate, overriding)
      :value(value) => level.set_value(at, value, overriding)
      :delivery(amount) => level.deliver(at, amount, overriding)
      :limits(floor, ceiling) => level.set_limits(at, floor, ceiling, overriding)
    }
  } catch _ {
    return false
  }

  true
}

// Whether it's overriding or not, and whether it's refused or not.
pub fn a_change_leaves_earlier_ticks_alone(edit level: Quantity, request: Request) {
  claim have_one_past(level, old level, request.at - 1)

  _ = offer(edit level, request)
}

// One copy of a quantity is given plans for after `at`, and then an overriding change. The other
// is never given the plans, and takes the same change as an ordinary one.
pub fn dropped_changes_leave_no_trace(
  level: Quantity,
  plans: [Request],
  at: Tick,
  kind: Kind,
) -> ProofOnly<Bool> {
  require level.latest_change() <= at, plans.all(plan => plan.at > at)
  claim result

  var planned = copy level, unplanned = copy level
  for plan in plans {
    invariant have_one_past(planned, level, at)

    a_change_leaves_earlier_ticks_alone(edit planned, plan)
  }

  is_overridden = offer(edit planned, Request { at, kind, overriding: true })
  is_changed = offer(edit unplanned, Request { at, kind, overriding: false })
  proof_only(is_overridden == is_changed and (not is_changed or are_alike(planned, unplanned)))
}

spec fn have_one_past(a: Quantity, b: Quantity, through: Int) -> Bool {
  a.per == b.per
    and a.start() == b.start()
    and every tick in a.start()..=through { a.state(tick) == b.state(tick) }
}

// This is all that the package's claims go by. The next two laws spell that out for its answers.
spec fn are_alike(a: Quantity, b: Quantity) -> Bool {
  have_one_past(a, b, last_tick) and a.latest_change() == b.latest_change()
}

pub proof fn alike_quantities_read_alike(a: Quantity, b: Quantity, tick: Tick) {
  require are_alike(a, b)

  claim a.value_at(tick)?.value() == b.value_at(tick)?.value()
  claim a.spill_at(tick)?.value() == b.spill_at(tick)?.value()
  claim a.shortfall_at(tick)?.value() == b.shortfall_at(tick)?.value()
}

pub proof fn alike_fields_give_one_outcome(rules: Rules<Text>, a: Fields, b: Fields, tick: Tick) {
  require every name: Text {
    a.has(name) == b.has(name)
      and if a.get(name) is some(ours) and b.get(name) is some(theirs) { are_alike(ours, theirs) }
  }

  claim rules.has_values(a, tick) == rules.has_values(b, tick)
  claim if rules.has_values(a, tick) { rules.outcome_at(a, tick) == rules.outcome_at(b, tick) }
}

// A user's release proves the package's claims again for their type of outcome, and is refused if
// it can't. So the claims may take nothing about `==` for granted. With this type, an outcome
// needn't equal itself, `a == b` needn't mean `b == a`, and two that equal a third can differ.
pub type Lawless { score: F64, tags: Set<Text>, id: Int, equal_ids: List<Int> }

pub Lawless is Equal {
  fn equals(self, other: Lawless) -> Bool { @equal_ids.has(other.id) }
}

// Making these calls has all of their claims proved for that type.
pub fn any_outcome_will_do(rules: Rules<Lawless>, fields: Fields, tick: Tick) {
  claim succeeds == rules.has_values(fields, tick)

  _ = rules.outcome_at(fields, tick)
  _ = rules.next_change(fields, tick)
  _ = rules.timeline(fields, tick)
}

// Whatever else `==` does, a change differs from the tick before it if two outcomes that equal a
// third also equal each other. With a tolerance they needn't, and then nor need a change differ.
pub proof fn a_change_differs_from_the_tick_before(
  rules: Rules<Lawless>,
  fields: Fields,
  now: Tick,
  through: Tick,
) {
  require rules.has_values(fields, now), equality_is_transitive(rules, fields)

  claim if rules.next_change(fields, now, through) is some(change) {
    change.outcome != rules.outcome(fields, change.at - 1)
  }

  claim every span in rules.timeline(fields, now, through) {
    span.first == now or span.outcome != rules.outcome(fields, span.first - 1)
  }
}

spec fn equality_is_transitive(rules: Rules<Lawless>, fields: Fields) -> Bool {
  every a: Tick, b: Tick, c: Tick {
    if rules.outcome(fields, a) == rules.outcome(fields, b)
        and rules.outcome(fields, b) == rules.outcome(fields, c) {
      rules.outcome(fields, a) == rules.outcome(fields, c)
    }
  }
}
