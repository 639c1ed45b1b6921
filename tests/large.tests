// Compares the package with a model for numbers that are too large to step through. The model adds
// up each value from the numbers given, and finds crossings by bisection instead of solving for
// them. It shares only `big` with the package.

import big { Integer }
import crossings {
  Change, Comparison, Fields, Period, Quantity, Relation, Rule, Rules, Span, constant, field,
  shortfall, spill,
}

import random { Rng }

type Which = Int where 0 <= it <= 1
type Color = red | amber | green
type Gauge = level | spill | shortfall

// The package refuses a floor above its ceiling, which tests/model.tests checks.
data Bounds { floor: Int? = none, ceiling: Int? = none }
  where (floor else Int.min_value()) <= (ceiling else Int.max_value())

type Event = rate(Int) | value(Int) | delivery(Int) | limits(Bounds)

// The earliest of a plan's ticks is its start, so that any generated ticks will do.
data Plan { at: Int, value: Int, rate: Int, per: Period, events: List<(Int, Event)> }
  where events.size <= 4

type Side = field(Which, Gauge) | constant(Int)
data Check { left: Side, relation: Relation, right: Side }
data PlainRule { checks: List<Check>, color: Color } where checks.size <= 2
data World { rules: List<PlainRule>, plans: [Plan; 2] } where rules.size <= 4

const end_of_time = Int.max_value()

fn Plan.start(self) -> Int { min(@at, @events.map(dated => dated.0).min() else @at) }

fn Plan.in_order(self) -> List<(Int, Event)> { @events.sorted_by(dated => dated.0) }

fn moved(rate: Int, from: Int, to: Int) -> Integer {
  Integer.from_int(to).sub_int(from).mul_int(rate)
}

// Each exact amount is its number over `per`.
data Tank {
  per: Int,
  level: Integer,
  rate: Int,
  bounds: Bounds = Bounds {},
  spill: Integer = Integer.from_int(0),
  shortfall: Integer = Integer.from_int(0),
}

fn times(whole: Int, per: Int) -> Integer { Integer.from_int(whole).mul_int(per) }

fn Tank.put(edit self, level: Integer) {
  @level = if @bounds.floor is some(floor) and level.compare(times(floor, @per)) < 0 {
    times(floor, @per)
  } else if @bounds.ceiling is some(ceiling) and level.compare(times(ceiling, @per)) > 0 {
    times(ceiling, @per)
  } else {
    level
  }
}

fn Tank.pour(edit self, amount: Integer) {
  wanted = @level.add(amount)
  @put(wanted)
  lost = wanted.sub(@level)
  if lost.sign() > 0 { @spill = @spill.add(lost) } else { @shortfall = @shortfall.sub(lost) }
}

fn Plan.tank_at(self, tick: Int) -> Tank {
  var tank = Tank { per: @per, level: times(@value, @per), rate: @rate }, since = @start()
  for (at, event) in @in_order() {
    if at > tick { break }
    tank.pour(moved(tank.rate, since, at))
    since = at
    match event {
      :rate(rate) => tank.rate = rate
      :value(value) => tank.put(times(value, @per))
      :delivery(amount) => tank.pour(times(amount, @per))
      :limits(bounds) => {
        tank.bounds = bounds
        tank.pour(Integer.from_int(0))
      }
    }
  }

  tank.pour(moved(tank.rate, since, tick))
  tank
}

fn Plan.numerator_at(self, gauge: Gauge, tick: Int) -> Integer {
  tank = @tank_at(tick)
  match gauge {
    :level => tank.level
    :spill => tank.spill
    :shortfall => tank.shortfall
  }
}

fn Plan.rounded_at(self, gauge: Gauge, tick: Int) -> Integer? {
  @numerator_at(gauge, tick).div_rem_floor(Integer.from_int(@per))?.quotient
}

fn World.fraction_at(self, side: Side, tick: Int) -> (Integer, Int) {
  match side {
    :field(which, gauge) => (@plans[which].numerator_at(gauge, tick), @plans[which].per)
    :constant(value) => (Integer.from_int(value), 1)
  }
}

// Returns -1, 0 or 1, as the left side is below, equal to or above the right.
fn World.order_at(self, check: Check, tick: Int) -> Int {
  (left, left_per) = @fraction_at(check.left, tick)
  (right, right_per) = @fraction_at(check.right, tick)
  left.mul_int(right_per).compare(right.mul_int(left_per))
}

table allows(relation: Relation, order: Int) -> Bool {
  :below or :at_most or :other_than  | -1 => true
  :at_most or :equal_to or :at_least | 0  => true
  :above or :at_least or :other_than | 1  => true
  _                                  | _  => false
}

fn World.color_at(self, tick: Int) -> Color {
  @rules.first_where(rule => {
    rule.checks.all(check => allows(check.relation, @order_at(check, tick)))
  })?.color else :green
}

fn midway(low: Int, high: Int) -> Int { Int((i128(low) + i128(high)) >> 1) }

// The ticks after `first`, through `last`, at which the two sides change order. An order that has
// been left mustn't come back. It can't if both move in straight lines, or if one is a constant and
// the other only moves one way.
fn World.crossings(self, check: Check, first: Int, last: Int) -> List<Int> {
  if @order_at(check, first) == @order_at(check, last) { return [] }
  if first + 1 == last { return [last] }

  middle = midway(first, last)
  @crossings(check, first, middle) + @crossings(check, middle, last)
}

// Adds the ticks at which each check's sides change order, between one of `firsts` and the next.
fn World.split(self, firsts: [Int], checks: [Check]) -> List<Int> {
  var ticks = copy firsts
  for index, first in firsts {
    last = if firsts.get(index + 1) is some(next) { next - 1 } else { end_of_time }
    for check in checks { ticks.append(@crossings(check, first, last)) }
  }

  distinct(ticks)
}

fn distinct(take ticks: List<Int>) -> List<Int> {
  ticks.sort()
  ticks.dedup()
  ticks
}

// Compares each field with each limit that it's ever given.
fn World.limit_checks(self) -> List<Check> {
  var checks = List<Check>()
  for which, plan in @plans {
    for (_, event) in plan.events {
      :limits(bounds) = event else continue
      for bound in [bounds.floor, bounds.ceiling] {
        limit = bound else continue
        checks.push(Check {
          left: :field(which, :level),
          relation: :equal_to,
          right: :constant(limit),
        })
      }
    }
  }

  checks
}

// Every tick from `from` on at which the outcome might be new, in order.
fn World.turning_points(self, from: Int) -> List<Int> {
  events = @plans.flat_map(plan => plan.events.map(dated => dated.0))
  bends = @split(distinct([from] + events.filter(at => at > from)), @limit_checks())
  @split(bends, @rules.flat_map(rule => rule.checks))
}

fn World.timeline(self, from: Int) -> List<Span<Color>> {
  var spans = List<Span<Color>>()
  for tick in @turning_points(from) {
    color = @color_at(tick)
    if spans.last()?.outcome == color { continue }
    if not spans.is_empty() { spans[spans.size - 1].last = tick - 1 }
    spans.push(Span { first: tick, last: end_of_time, outcome: color })
  }

  spans
}

fn Plan.real(self) -> Quantity { @given(@in_order(), overriding: false) }

fn Plan.given(self, events: [(Int, Event)], overriding: Bool) -> Quantity {
  var quantity = Quantity(at: @start(), value: @value, rate: @rate, per: @per)
  for (at, event) in events {
    match event {
      :rate(rate) => quantity.set_rate(at, rate, overriding)
      :value(value) => quantity.set_value(at, value, overriding)
      :delivery(amount) => quantity.deliver(at, amount, overriding)
      :limits(bounds) => quantity.set_limits(at, bounds.floor, bounds.ceiling, overriding)
    }
  }

  quantity
}

fn Side.term(self) -> crossings.Term {
  match self {
    :field(which, :level) => field("{which}")
    :field(which, :spill) => spill("{which}")
    :field(which, :shortfall) => shortfall("{which}")
    :constant(value) => constant(value)
  }
}

fn PlainRule.real(self) -> Rule<Color> {
  when = @checks.map(check => Comparison {
    left: check.left.term(),
    relation: check.relation,
    right: check.right.term(),
  })

  Rule { when, outcome: @color }
}

// Compares from `tick` on, or from when both fields have started. Returns the timeline.
fn compare_with_bisection(world: World, tick: Int) -> List<Span<Color>> {
  compare_answers(world, world.plans.map(plan => plan.real()), tick)
}

fn compare_answers(world: World, quantities: [Quantity], tick: Int) -> List<Span<Color>> {
  from = max(tick, max(world.plans[0].start(), world.plans[1].start()))
  rules = Rules<Color> { ordered: world.rules.map(rule => rule.real()), otherwise: :green }
  level = quantities[0]
  fields: Fields = Map.of_pairs([("0", level), ("1", quantities[1])])
  spans = world.timeline(from)
  expect rules.timeline(fields, from) == spans

  for index, span in spans {
    change = spans.get(index + 1).map(next => Change { at: next.first, outcome: next.outcome })
    for now in [span.first, midway(span.first, span.last), span.last] {
      expect level.value_at(now) == world.plans[0].rounded_at(:level, now)
      expect level.spill_at(now) == world.plans[0].rounded_at(:spill, now)
      expect level.shortfall_at(now) == world.plans[0].rounded_at(:shortfall, now)
      expect rules.outcome_at(fields, now) == span.outcome
      expect rules.next_change(fields, now) == change
      expect rules.next_change(fields, now, through: span.last) is none
      expect rules.next_change(fields, now, through: change?.at else end_of_time) == change
      expect rules.timeline(fields, from, now) == spans[..index] + [Span { ..span, last: now }]
    }
  }

  spans
}

test "with any numbers, every answer agrees with bisection" (world: World, tick: Int) {
  _ = compare_with_bisection(world, tick)
}

// What's left if each event overrides: those that no event further down the list is dated before.
fn Plan.overridden(self) -> Plan {
  var events = List<(Int, Event)>()
  for index, dated in @events {
    if @events[index..].all(later => later.0 >= dated.0) { events.push(dated) }
  }

  Plan { ..self, at: @start(), events }
}

test "with any numbers, overriding changes agree with bisection" (world: World, tick: Int) {
  kept = World { ..world, plans: [world.plans[0].overridden(), world.plans[1].overridden()] }
  quantities = world.plans.map(plan => plan.given(plan.events, overriding: true))
  _ = compare_answers(kept, quantities, tick)
}

// Each number of bits is as likely as any other.
fn random_number(edit rng: Rng) -> Int { Int.wrap(rng.next()) >> rng.below(64) }

fn random_bounds(edit rng: Rng) -> Bounds {
  one = random_number(edit rng)
  other = random_number(edit rng)
  Bounds {
    floor: if rng.below(3) == 0 { none } else { min(one, other) },
    ceiling: if rng.below(3) == 0 { none } else { max(one, other) },
  }
}

fn random_event(edit rng: Rng) -> Event {
  match rng.below(4) {
    0 => :rate(random_number(edit rng))
    1 => :value(random_number(edit rng))
    2 => :delivery(random_number(edit rng))
    else => :limits(random_bounds(edit rng))
  }
}

fn random_plan(edit rng: Rng) -> Plan {
  events = List<(Int, Event)>.filled_by(rng.below(5), _ => {
    event = random_event(edit rng)
    (random_number(edit rng), event)
  })

  Plan {
    at: random_number(edit rng),
    value: random_number(edit rng),
    rate: random_number(edit rng),
    per: if rng.below(2) == 0 { 1 } else { max(random_number(edit rng) & Int.max_value(), 1) },
    events,
  }
}

// Where it can, this takes as its constant a value that the field has at some tick, since large
// numbers would seldom tie by chance.
fn random_check(edit rng: Rng, plans: [Plan], gauges: [Gauge]) -> Check {
  which = rng.below(2)
  gauge = gauges[rng.below(gauges.size)]
  reached = plans[which].rounded_at(gauge, random_number(edit rng))?.to_int()
  right: Side = if reached is some(value) and rng.below(3) > 0 {
    :constant(value)
  } else {
    :field(1 - which, gauges[rng.below(gauges.size)])
  }

  Check { left: :field(which, gauge), relation: Relation.all[rng.below(6)], right }
}

fn random_rules(edit rng: Rng, plans: [Plan], gauges: [Gauge]) -> List<PlainRule> {
  List.filled_by(4, _ => PlainRule {
    checks: List.filled_by(rng.below(2) + 1, _ => random_check(edit rng, plans, gauges)),
    color: Color.all[rng.below(3)],
  })
}

// The generated numbers above are mostly small or extreme, and seldom cross in between.
test "busy timelines with large numbers agree with bisection" {
  var rng = random.new(3), busy = 0, far_ties = 0
  for _ in 0..3000 {
    plans = [random_plan(edit rng), random_plan(edit rng)]
    rules = random_rules(edit rng, plans, [:level])
    spans = compare_with_bisection(World { rules, plans }, Int.min_value())
    if spans.size >= 4 { busy += 1 }
    if spans.any(span => span.first == span.last and span.first > 1 << 32) { far_ties += 1 }
  }

  expect busy >= 200 and far_ties >= 40
}

fn random_plan_with_limits(edit rng: Rng) -> Plan {
  plan = random_plan(edit rng)
  opening: (Int, Event) = (plan.start(), :limits(random_bounds(edit rng)))
  Plan { ..plan, events: [opening] + plan.events.first_items(3) }
}

test "busy timelines of large totals agree with bisection" {
  var rng = random.new(4), busy = 0
  for _ in 0..2000 {
    plans = [random_plan_with_limits(edit rng), random_plan_with_limits(edit rng)]
    rules = random_rules(edit rng, plans, Gauge.all)
    if compare_with_bisection(World { rules, plans }, Int.min_value()).size >= 3 { busy += 1 }
  }

  expect busy >= 100
}
