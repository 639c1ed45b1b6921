// Compares the package with a model that steps one tick at a time, and shares none of its code.

import crossings {
  Change, Comparison, Fields, FloorAboveCeiling, NotStarted, OutOfOrder, Quantity, Relation, Rule,
  Rules, Span, Term, UnknownField, constant, field, shortfall, spill,
}
import random { Rng }

// Everything is small, so that ties, and changes at the same tick, are common.
type Small = Int where -6 <= it <= 6
type Per = Int where 1 <= it <= 3
type Which = Int where 0 <= it <= 1
type Color = red | amber | green

data Bounds { floor: Small? = none, ceiling: Small? = none }
type Event = rate(Small) | value(Small) | delivery(Small) | limits(Bounds)
data Plan { start: Small, value: Small, rate: Small, per: Per, events: List<(Small, Event)> }
type Side = field(Which) | constant(Small) | spill(Which) | shortfall(Which)
data Check { left: Side, relation: Relation, right: Side }

data PlainRule { checks: List<Check>, color: Color }

// A long list of random checks would almost never hold.
type ShortRule = PlainRule where it.checks.size <= 3

const earliest = -6
const end = 30

fn Event.refusal(self) -> FloorAboveCeiling? {
  :limits(bounds) = self else return none
  given = FloorAboveCeiling { floor: try bounds.floor, ceiling: try bounds.ceiling }
  if given.floor > given.ceiling { given } else { none }
}

// Each period divides 6, so every amount is a whole number of sixths.
data Tank { sixths: Int, rate: Int, bounds: Bounds = Bounds {}, spill: Int = 0, shortfall: Int = 0 }

fn Tank.put(edit self, sixths: Int) {
  @sixths = sixths
  if @bounds.floor is some(floor) { @sixths = max(@sixths, floor * 6) }
  if @bounds.ceiling is some(ceiling) { @sixths = min(@sixths, ceiling * 6) }
}

fn Tank.pour(edit self, sixths: Int) {
  wanted = @sixths + sixths
  @put(wanted)
  if wanted > @sixths { @spill += wanted - @sixths } else { @shortfall += @sixths - wanted }
}

// Events that are before the start, or are refused, are left out.
fn Plan.tank_at(self, target: Int) -> Tank {
  var tank = Tank { sixths: @value * 6, rate: @rate }
  for tick in @start..=target {
    if tick > @start { tank.pour(tank.rate * 6 / @per) }
    for (at, event) in @events {
      if at != tick or event.refusal() is not none { continue }
      match event {
        :rate(rate) => tank.rate = rate
        :value(value) => tank.put(value * 6)
        :delivery(amount) => tank.pour(amount * 6)
        :limits(bounds) => {
          tank.bounds = bounds
          tank.pour(0)
        }
      }
    }
  }

  tank
}

fn Side.sixths_at(self, plans: [Plan], tick: Int) -> Int {
  match self {
    :field(which) => plans[which].tank_at(tick).sixths
    :constant(value) => value * 6
    :spill(which) => plans[which].tank_at(tick).spill
    :shortfall(which) => plans[which].tank_at(tick).shortfall
  }
}

fn Check.passes(self, plans: [Plan], tick: Int) -> Bool {
  left = @left.sixths_at(plans, tick)
  right = @right.sixths_at(plans, tick)
  match @relation {
    :below => left < right
    :at_most => left <= right
    :equal_to => left == right
    :other_than => left != right
    :at_least => left >= right
    :above => left > right
  }
}

fn color_at(rules: [PlainRule], plans: [Plan], tick: Int) -> Color {
  rules.first_where(rule => rule.checks.all(one => one.passes(plans, tick)))?.color else :green
}

type Refusal = unknown(UnknownField) | early(NotStarted)

// A field is unknown if there's no plan for it.
fn refusal_at(rules: [PlainRule], plans: [Plan], tick: Int) -> Refusal? {
  for rule in rules {
    for one in rule.checks {
      for side in [one.left, one.right] {
        :field(which) | :spill(which) | :shortfall(which) = side else continue
        plan = plans.get(which) else return :unknown(UnknownField { name: "{which}" })
        if tick < plan.start {
          return :early(NotStarted { name: "{which}", start: plan.start })
        }
      }
    }
  }

  none
}

fn stepped_timeline(rules: [PlainRule], plans: [Plan], from: Int) -> List<Span<Color>> {
  var spans = List<Span<Color>>()
  for tick in from..=end {
    color = color_at(rules, plans, tick)
    if spans.last()?.outcome == color {
      spans[spans.size - 1].last = tick
    } else {
      spans.push(Span { first: tick, last: tick, outcome: color })
    }
  }

  spans
}

fn Plan.real_start(self) -> Quantity { Quantity(at: @start, value: @value, rate: @rate, per: @per) }

fn apply(edit quantity: Quantity, at: Int, event: Event, overriding: Bool = false) {
  match event {
    :rate(rate) => quantity.set_rate(at, rate, overriding)
    :value(value) => quantity.set_value(at, value, overriding)
    :delivery(amount) => quantity.deliver(at, amount, overriding)
    :limits(bounds) => quantity.set_limits(at, bounds.floor, bounds.ceiling, overriding)
  }
}

fn real_fields(plans: [Plan]) -> Fields {
  var fields = Fields()
  for which, plan in plans {
    var quantity = plan.real_start()
    for (at, event) in plan.events.sorted_by(dated => dated.0) {
      if at >= plan.start and event.refusal() is none { apply(edit quantity, at, event) }
    }

    fields["{which}"] = quantity
  }

  fields
}

fn Side.term(self) -> Term {
  match self {
    :field(which) => field("{which}")
    :constant(value) => constant(value)
    :spill(which) => spill("{which}")
    :shortfall(which) => shortfall("{which}")
  }
}

// Builds the comparison with the words that a caller would use.
fn Check.real(self) -> Comparison {
  left = @left.term()
  right = @right.term()
  match @relation {
    :below => left.below(right)
    :at_most => left.at_most(right)
    :equal_to => left.equal_to(right)
    :other_than => left.other_than(right)
    :at_least => left.at_least(right)
    :above => left.above(right)
  }
}

fn PlainRule.real(self) -> Rule<Color> {
  Rule { when: @checks.map(one => one.real()), outcome: @color }
}

fn real_rules(plain: [PlainRule]) -> Rules<Color> {
  Rules { ordered: plain.map(rule => rule.real()), otherwise: :green }
}

// Returns the number of spans.
fn compare_with_stepping(plain: [PlainRule], plans: [Plan], from: Int) -> Int {
  compare_answers(plain, plans, real_fields(plans), from)
}

fn compare_answers(plain: [PlainRule], plans: [Plan], fields: Fields, from: Int) -> Int {
  rules = real_rules(plain)
  spans = stepped_timeline(plain, plans, from)
  expect rules.timeline(fields, from, end) == spans

  for index, span in spans {
    for tick in span.first..=span.last {
      expect rules.outcome_at(fields, tick) == span.outcome

      found = rules.next_change(fields, tick)
      if spans.get(index + 1) is some(next) {
        expect found == Change { at: next.first, outcome: next.outcome }
      } else if found is some(change) {
        expect change.at > end
        expect color_at(plain, plans, change.at - 1) == span.outcome
        expect color_at(plain, plans, change.at) == change.outcome
          and change.outcome != span.outcome
      }

      for through in [tick - 1, tick, span.last, span.last + 1, end] {
        expected = if found is some(change) and change.at <= through { found } else { none }
        expect rules.next_change(fields, tick, through) == expected
      }
    }
  }

  spans.size
}

test "every answer agrees with stepping" (rules: List<ShortRule>, plans: [Plan; 2], from: Small) {
  _ = compare_with_stepping(rules, plans.map(plan => Plan { ..plan, start: earliest }), from)
}

// Asks at each tick until the model has an answer, and then compares the answers from there on.
// Returns the refusals that came first.
fn compare_from_before_the_start(plain: [PlainRule], plans: [Plan]) -> List<Refusal> {
  rules = real_rules(plain)
  fields = real_fields(plans)
  var refusals = List<Refusal>()
  for tick in earliest - 1..=end {
    refusal = refusal_at(plain, plans, tick) else {
      _ = compare_with_stepping(plain, plans, tick)
      break
    }

    expect refusal_of(() => { _ = rules.outcome_at(fields, tick) }) == refusal
    expect refusal_of(() => { _ = rules.next_change(fields, tick) }) == refusal
    expect refusal_of(() => { _ = rules.next_change(fields, tick, end) }) == refusal
    expect refusal_of(() => { _ = rules.next_change(fields, tick, tick - 1) }) == refusal
    expect refusal_of(() => { _ = rules.timeline(fields, tick, end) }) == refusal
    expect refusal_of(() => { _ = rules.timeline(fields, tick, tick - 1) }) == refusal
    refusals.push(refusal)
  }

  refusals
}

fn refusal_of(ask: fn() fails UnknownField | NotStarted) -> Refusal? {
  ask() catch failure {
    return match failure {
      UnknownField(unknown) => :unknown(unknown)
      NotStarted(early) => :early(early)
    }
  }

  none
}

test "fields that start late or are missing agree with stepping" (
  rules: List<ShortRule>,
  plans: [Plan; 2],
) {
  _ = compare_from_before_the_start(rules, plans.first_items(each(0..=2)))
}

data Request { at: Small, event: Event, overriding: Bool }

// Gives a change to the model and to the quantity, which have to refuse it alike.
fn Plan.offer(edit self, edit quantity: Quantity, request: Request) {
  Request { at, event, overriding } = request
  latest = if overriding { @start } else { @latest() }
  if at < latest {
    expect apply(edit quantity, at, event, overriding) fails OutOfOrder(late)
      and late == OutOfOrder { at, latest }
  } else if event.refusal() is some(crossed) {
    expect apply(edit quantity, at, event, overriding) fails FloorAboveCeiling(given)
      and given == crossed
  } else {
    apply(edit quantity, at, event, overriding)
    if overriding { @events.retain(dated => dated.0 <= at) }
    @events.push((at, event))
  }
}

fn Plan.latest(self) -> Int { @events.last()?.0 else @start }

fn compare_readings(plan: Plan, quantity: Quantity) {
  expect quantity.start() == plan.start and quantity.latest_change() == plan.latest()
  expect quantity.value_at(plan.start - 1) is none
  expect quantity.spill_at(plan.start - 1) is none and quantity.shortfall_at(plan.start - 1) is none
  for tick in plan.start..=end {
    tank = plan.tank_at(tick)
    expect quantity.value_at(tick)?.to_int() == tank.sixths.floor_div(6)
    expect quantity.spill_at(tick)?.to_int() == tank.spill.floor_div(6)
    expect quantity.shortfall_at(tick)?.to_int() == tank.shortfall.floor_div(6)
  }
}

test "changes in any order are refused, or agree with stepping" (plan: Plan) {
  var quantity = plan.real_start(), accepted = Plan { ..plan, events: [] }
  for (at, event) in plan.events {
    accepted.offer(edit quantity, Request { at, event, overriding: false })
  }

  compare_readings(accepted, quantity)
}

// The readings are compared after each change, since the next one may drop what went wrong.
test "overriding changes among ordinary ones are refused, or agree with stepping" (
  plan: Plan,
  requests: List<Request>,
) {
  var quantity = plan.real_start(), kept = Plan { ..plan, events: [] }
  for request in requests {
    kept.offer(edit quantity, request)
    compare_readings(kept, quantity)
  }
}

fn random_small(edit rng: Rng) -> Small { rng.below(13) - 6 }

fn random_limit(edit rng: Rng) -> Small? {
  if rng.below(3) == 0 { none } else { random_small(edit rng) }
}

fn random_event(edit rng: Rng) -> Event {
  match rng.below(4) {
    0 => :rate(random_small(edit rng))
    1 => :value(random_small(edit rng))
    2 => :delivery(random_small(edit rng))
    else => :limits(Bounds { floor: random_limit(edit rng), ceiling: random_limit(edit rng) })
  }
}

fn random_plan(edit rng: Rng, start: Small) -> Plan {
  events = List<(Small, Event)>.filled_by(rng.below(7), _ => {
    event = random_event(edit rng)
    (random_small(edit rng), event)
  })

  Plan {
    start,
    value: random_small(edit rng),
    rate: random_small(edit rng),
    per: rng.below(3) + 1,
    events,
  }
}

fn random_rule(edit rng: Rng) -> PlainRule {
  checks = List.filled_by(rng.below(3) + 1, _ => {
    which = rng.below(2)
    right: Side = if rng.below(3) == 0 {
      :field(1 - which)
    } else {
      :constant(random_small(edit rng))
    }

    Check { left: :field(which), relation: Relation.all[rng.below(6)], right }
  })

  PlainRule { checks, color: Color.all[rng.below(3)] }
}

// The outcome seldom changes more than a few times in the generated cases above.
test "busy timelines agree with stepping" {
  var rng = random.new(1), busy = 0
  for _ in 0..4000 {
    rules = List.filled_by(5, _ => random_rule(edit rng))
    plans = List.filled_by(2, _ => random_plan(edit rng, earliest))
    if compare_with_stepping(rules, plans, earliest) >= 6 { busy += 1 }
  }

  expect busy >= 100
}

test "busy timelines after overriding changes agree with stepping" {
  var rng = random.new(5), busy = 0, large_drops = 0
  for _ in 0..2000 {
    rules = List.filled_by(5, _ => random_rule(edit rng))
    var plans = List<Plan>(), fields = Fields()
    for which in 0..2 {
      var plan = Plan { ..random_plan(edit rng, earliest), events: [] }
      var quantity = plan.real_start()
      for _ in 0..12 {
        had = plan.events.size
        at = random_small(edit rng)
        event = random_event(edit rng)
        plan.offer(edit quantity, Request { at, event, overriding: rng.below(3) == 0 })
        if had + 1 - plan.events.size >= 3 { large_drops += 1 }
      }

      compare_readings(plan, quantity)
      plans.push(plan)
      fields["{which}"] = quantity
    }

    if compare_answers(rules, plans, fields, earliest) >= 4 { busy += 1 }
  }

  expect busy >= 100 and large_drops >= 100
}

fn random_side(edit rng: Rng) -> Side {
  match rng.below(4) {
    0 => :field(rng.below(2))
    1 => :spill(rng.below(2))
    2 => :shortfall(rng.below(2))
    else => :constant(random_small(edit rng))
  }
}

// Each field has both limits from its start, or its totals would mostly stay at 0.
test "busy timelines of totals agree with stepping" {
  var rng = random.new(4), busy = 0
  for _ in 0..2000 {
    rules = List.filled_by(5, _ => {
      checks = List.filled_by(2, _ => Check {
        left: random_side(edit rng),
        relation: Relation.all[rng.below(6)],
        right: random_side(edit rng),
      })

      PlainRule { checks, color: Color.all[rng.below(3)] }
    })

    plans = List.filled_by(2, _ => {
      var plan = random_plan(edit rng, earliest)
      bounds = Bounds { floor: -rng.below(4), ceiling: rng.below(4) }
      plan.events.insert(0, (earliest, :limits(bounds)))
      plan
    })

    if compare_with_stepping(rules, plans, earliest) >= 4 { busy += 1 }
  }

  expect busy >= 100
}

// Most of a long rule's checks here nearly always hold, or the later ones would never be reached.
fn long_rule(edit rng: Rng) -> PlainRule {
  var rule = random_rule(edit rng)
  for _ in 0..rng.below(10) {
    right: Side = :constant(random_small(edit rng))
    check = Check { left: :field(rng.below(2)), relation: :other_than, right }
    rule.checks.insert(rng.below(rule.checks.size + 1), check)
  }

  rule
}

test "many long rules agree with stepping" {
  var rng = random.new(3), busy = 0
  for _ in 0..600 {
    rules = List.filled_by(rng.below(20), _ => long_rule(edit rng))
    plans = List.filled_by(2, _ => random_plan(edit rng, earliest))
    if compare_with_stepping(rules, plans, earliest) >= 6 { busy += 1 }
  }

  expect busy >= 50
}

test "the order of a rule's comparisons alters no answer" {
  var rng = random.new(6)
  for _ in 0..600 {
    rules = real_rules(List.filled_by(5, _ => long_rule(edit rng)))
    fields = real_fields(List.filled_by(2, _ => random_plan(edit rng, earliest)))
    var shuffled = copy rules
    for edit rule in shuffled.ordered { rng.shuffle(edit rule.when) }

    for tick in earliest..=end {
      expect shuffled.outcome_at(fields, tick) == rules.outcome_at(fields, tick)
      expect shuffled.next_change(fields, tick) == rules.next_change(fields, tick)
      expect shuffled.timeline(fields, tick) == rules.timeline(fields, tick)
    }
  }
}

test "busy fields with different starts agree with stepping" {
  var rng = random.new(2), both_refused = 0
  for _ in 0..1000 {
    rules = List.filled_by(5, _ => random_rule(edit rng))
    plans = List.filled_by(2, _ => {
      start = random_small(edit rng)
      random_plan(edit rng, start)
    })

    // One field is refused until it starts, and then the other is.
    refusals = compare_from_before_the_start(rules, plans)
    if refusals.first() != refusals.last() { both_refused += 1 }
  }

  expect both_refused >= 100
}

data Motion { value: Int, rate: Int, per: crossings.Period, turns_at: Int, later_rate: Int }

// These numbers are too large to step through, so this looks at both ends of each span.
test "with any numbers, spans end where the outcome changes" (
  motions: [Motion; 2],
  relation: Relation,
  tick: Int,
) {
  from = min(tick, min(motions[0].turns_at, motions[1].turns_at))
  var fields = Fields()
  for which, motion in motions {
    var quantity = Quantity(at: from, value: motion.value, rate: motion.rate, per: motion.per)
    quantity.set_rate(motion.turns_at, motion.later_rate)
    fields["{which}"] = quantity
  }

  comparison = Comparison { left: :field("0"), relation, right: :field("1") }
  rules = Rules { ordered: [Rule { when: [comparison], outcome: true }], otherwise: false }
  for span in rules.timeline(fields, from) {
    expect rules.outcome_at(fields, span.first) == span.outcome
    expect rules.outcome_at(fields, span.last) == span.outcome
    if span.last < Int.max_value() {
      expect rules.outcome_at(fields, span.last + 1) != span.outcome
    }
  }
}
