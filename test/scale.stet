// Checks large cases, since the tests only have a few rules and changes. Each has a limit on CPU
// time, which work that grew with the square of its size would exceed.

import crossings {
  Change, Comparison, Fields, Quantity, Relation, Rule, Rules, Span, constant, field, last_tick,
  shortfall, spill,
}
import random
import tasks

data Wrong { what: Text }

fn tank(level: Quantity) -> Fields { Map.of_pairs([("level", level)]) }

fn level_below(limit: Int, outcome: Int) -> Rule<Int> {
  Rule { when: [field("level").below(constant(limit))], outcome }
}

// The level rises by 1 a tick, so a new rule takes over every ten ticks.
fn check_many_rules(count: Size) {
  rules = Rules<Int> {
    ordered: List.filled_by(count, step => level_below(10 * (step + 1), step)),
    otherwise: count,
  }

  expected = List.filled_by(count + 1, step => Span<Int> {
    first: 10 * step,
    last: if step == count { last_tick } else { 10 * step + 9 },
    outcome: step,
  })

  if rules.timeline(tank(Quantity(at: 0, value: 0, rate: 1)), from: 0) != expected {
    fail Wrong { what: "the timeline of many rules" }
  }
}

// The level falls by 1 a tick, and is refilled to 9 every ten ticks, `count` times in all.
fn check_many_changes(count: Size) {
  var level = Quantity(at: 0, value: 9, rate: -1)
  for refill in 1..=count { level.set_value(at: 10 * refill, value: 9) }
  fields = tank(level)

  expected = List.filled_by(2 * count + 2, half => Span<Int> {
    first: 5 * half,
    last: if half == 2 * count + 1 { last_tick } else { 5 * half + 4 },
    outcome: half % 2,
  })

  low = Rules<Int> { ordered: [level_below(5, 1)], otherwise: 0 }
  if low.timeline(fields, from: 0) != expected {
    fail Wrong { what: "the timeline of many changes" }
  }

  overdrawn = Rules<Int> { ordered: [level_below(0, 1)], otherwise: 0 }
  if overdrawn.next_change(fields, now: 0) != Change { at: 10 * count + 10, outcome: 1 } {
    fail Wrong { what: "the next change after many that alter nothing" }
  }
}

// Every ten ticks, 9 arrive at an empty tank that holds 7. So 2 spill, it runs dry between the
// third tick and the fourth, and 13 of the demand for 20 go unmet.
fn check_many_deliveries(count: Size) {
  var level = Quantity(at: 0, value: 0, rate: -2)
  level.set_limits(at: 0, floor: 0, ceiling: 7)
  for round in 0..count { level.deliver(at: 10 * round, amount: 9) }
  fields = tank(level)

  expected = List.filled_by(2 * count, half => Span<Int> {
    first: 5 * half - half % 2,
    last: if half == 2 * count - 1 { last_tick } else { 5 * half + 3 + half % 2 },
    outcome: half % 2,
  })

  empty = Rules<Int> { ordered: [level_below(1, 1)], otherwise: 0 }
  if empty.timeline(fields, from: 0) != expected {
    fail Wrong { what: "the timeline of many deliveries" }
  }

  when: List<Comparison> = [
    spill("level").at_most(constant(2 * count)),
    shortfall("level").equal_to(constant(13 * count)),
  ]

  settled = Rules<Int> { ordered: [Rule { when, outcome: 1 }], otherwise: 0 }
  if settled.next_change(fields, now: 0) != Change { at: 10 * count, outcome: 1 } {
    fail Wrong { what: "the totals of many deliveries" }
  }
}

// A stock gets 1 at each tick, and then the last tenth of those are called off, one at a time.
fn check_many_overrides(count: Size) {
  kept = count - count / 10
  var stock = Quantity(at: 0, value: 0)
  for tick in 1..=count { stock.deliver(at: tick, amount: 1) }
  for tick in reverse kept..count { stock.deliver(at: tick, amount: 0, overriding: true) }
  if stock.value_at(count)?.to_int() != kept {
    fail Wrong { what: "the value after many overriding changes" }
  }
}

// A plan is made and called off `count` times, by each kind of change in turn. Those all stay, at
// one tick, until a last one drops them together.
fn check_overrides_at_one_tick(count: Size) {
  var level = Quantity(at: 0, value: 0)
  for round in 0..count {
    level.deliver(at: 2, amount: 100)
    match round % 4 {
      0 => level.set_limits(at: 1, ceiling: 7, overriding: true)
      1 => level.set_rate(at: 1, rate: -1, overriding: true)
      2 => level.set_value(at: 1, value: 5, overriding: true)
      else => level.deliver(at: 1, amount: 3, overriding: true)
    }
  }

  if level.spill_at(2)?.to_int() != count / 4 {
    fail Wrong { what: "the spill of many overriding changes at one tick" }
  }

  level.deliver(at: 0, amount: 9, overriding: true)
  if level.value_at(2)?.to_int() != 9 or level.spill_at(2)?.to_int() != 0 {
    fail Wrong { what: "an overriding change that drops many" }
  }
}

// One rule says that no tank is empty. Each is refilled three times, and the first runs out first.
fn check_many_tanks(count: Size) {
  full = 1_000_000
  var fields = Fields()
  for index in 0..count {
    var level = Quantity(at: 0, value: full, rate: -1)
    for round in 0..3 { level.set_value(at: round * count + index, value: full) }
    fields["tank {index}"] = level
  }

  when = List.filled_by(count, index => field("tank {index}").above(constant(0)))
  supplied = Rules<Bool> { ordered: [Rule { when, outcome: true }], otherwise: false }
  if supplied.next_change(fields, now: 0) != Change { at: 2 * count + full, outcome: false } {
    fail Wrong { what: "the next change of a rule about many tanks" }
  }
}

// Each comparison has its own field, with a crossing and a change at random ticks, which alter
// nothing. However the comparisons are shared among rules, none should cost a look at all the rest.
fn check_idle_crossings(rule_count: Size, width: Size) {
  end = 1_000_000_000
  var rng = random.new(1), fields = Fields(), ordered = List<Rule<Int>>()
  for _ in 0..rule_count {
    var when = List<Comparison>()
    for place in 0..width {
      // The level is always odd, so it steps over zero.
      var level = Quantity(at: 0, value: 2 * rng.below(end) + 1, rate: -2)
      level.set_rate(at: rng.below(end), rate: -4)
      name = "{fields.size}"
      fields[name] = level

      relation: Relation = if place == width - 1 { :equal_to } else { :other_than }
      when.push(Comparison { left: field(name), relation, right: constant(0) })
    }

    ordered.push(Rule { when, outcome: 1 })
  }

  // Without its equality, the last rule always holds.
  _ = ordered[rule_count - 1].when.pop()
  rules = Rules<Int> { ordered, otherwise: 0 }
  if rules.timeline(fields, from: 0) != [Span<Int> { first: 0, last: last_tick, outcome: 1 }]
      or rules.next_change(fields, now: 0) is not none {
    fail Wrong { what: "{rule_count} rules of {width} comparisons that alter nothing" }
  }
}

// A tick is a minute. Each hour, the level falls from 100 to 41, and a delivery restores it.
fn hourly_deliveries(hours: Size) -> Quantity {
  var level = Quantity(at: 0, value: 100, rate: -1)
  level.set_limits(at: 0, floor: 0, ceiling: 200)
  for hour in 1..=hours { level.deliver(at: 60 * hour, amount: 60) }
  level
}

// Asks about the coming day at each hour of a year. The level is low 81 ticks after the plan ends.
fn check_the_coming_day(planned_hours: Size) {
  fields = tank(hourly_deliveries(planned_hours))
  rules = Rules<Int> { ordered: [level_below(20, 1)], otherwise: 0 }
  low = Change { at: 60 * planned_hours + 81, outcome: 1 }
  for hour in 1..=8_760 {
    expected = if hour > planned_hours - 23 { some(low) } else { none }
    if rules.next_change(fields, now: 60 * hour, through: 60 * hour + 1_440) != expected {
      fail Wrong { what: "the next change within a day of hour {hour}" }
    }
  }
}

// Each reading changes the field in place, as the README shows, and is followed by a question.
// Neither may copy the history.
fn check_readings_in_place(hours: Size, readings: Size) {
  var fields = tank(hourly_deliveries(hours))
  rules = Rules<Int> { ordered: [level_below(20, 1)], otherwise: 0 }
  for now in 60 * hours..60 * hours + readings {
    fields["level"].deliver(at: now + 10, amount: 60)
    fields["level"].set_value(at: now, value: 50, overriding: true)
    if rules.next_change(fields, now) != Change { at: now + 31, outcome: 1 } {
      fail Wrong { what: "the next change after a reading at {now}" }
    }
  }
}

// A hundred rules each compare a busy tank, and a switch that's off until after its last delivery.
fn check_a_switch_that_stays_off(level: Quantity, is_switch_first: Bool) {
  var switch = Quantity(at: 0, value: 0), fields = tank(level)
  switch.set_value(at: 6_000_010, value: 1)
  fields["switch"] = switch
  fields["level"].deliver(at: 6_000_000, amount: 50)

  var rules = Rules<Int> { ordered: [], otherwise: 0 }
  for n in 1..=100 {
    var when: List<Comparison> = [field("level").above(constant(100 + n))]
    when.insert(if is_switch_first { 0 } else { 1 }, field("switch").equal_to(constant(1)))
    rules.ordered.push(Rule { when, outcome: n })
  }

  expected: List<Span<Int>> = [
    Span { first: 0, last: 6_000_009, outcome: 0 },
    Span { first: 6_000_010, last: 6_000_048, outcome: 1 },
    Span { first: 6_000_049, last: last_tick, outcome: 0 },
  ]

  if rules.timeline(fields, from: 0) != expected {
    fail Wrong { what: "the timeline of a busy tank and a switch" }
  }
}

// Each rule has a switch that's on for just three ticks, among any number of comparisons of a busy
// tank. Those always hold, never do or keep turning, and the switch may stand anywhere.
fn check_a_switch_anywhere(level: Quantity) {
  pulses = [0, 2_000_000, 4_000_030]
  var switch = Quantity(at: 0, value: 0), fields = tank(level), rng = random.new(2)
  for tick in pulses {
    switch.set_value(at: tick, value: 1)
    switch.set_value(at: tick + 1, value: 0)
  }

  fields["switch"] = switch
  for _ in 0..300 {
    highest = [40, 70, 200][rng.below(3)]
    var limits = List.filled_by(1 + rng.below(1 << rng.below(10)), _ => rng.below(highest))
    if rng.below(2) == 0 { limits.sort() }

    var when = limits.map(limit => field("level").above(constant(limit)))
    when.insert(rng.below(when.size + 1), field("switch").equal_to(constant(1)))
    rules = Rules<Bool> { ordered: [Rule { when, outcome: true }], otherwise: false }
    held = rules.timeline(fields, from: 0).filter(span => span.outcome)
    expected = pulses.filter(tick => limits.all(limit => 100 - tick % 60 > limit))
    if held.map(span => (span.first, span.last)) != expected.map(tick => (tick, tick)) {
      fail Wrong { what: "the timeline of a switch among {limits.size} comparisons" }
    }
  }
}

// A comparison that's false all along is on the busy tank itself, so it has to be looked at after
// each delivery. A thousand others, which all hold, mustn't be.
fn check_a_busy_comparison_that_stays_false(level: Quantity, place: Size) {
  var when = List.filled(1_000, field("level").above(constant(0)))
  when.insert(place, field("level").above(constant(150)))
  rules = Rules<Bool> { ordered: [Rule { when, outcome: true }], otherwise: false }
  if rules.next_change(tank(level), now: 0) is not none {
    fail Wrong { what: "the next change of a long rule that never holds" }
  }
}

// Two comparisons of the tank are false by turns, so reading a rule in order never gets past them.
fn check_a_switch_behind_a_seesaw(level: Quantity) {
  var fields = tank(level)
  fields["switch"] = Quantity(at: 0, value: 0)
  when: List<Comparison> = [
    field("level").above(constant(70)),
    field("level").at_most(constant(70)),
    field("switch").equal_to(constant(1)),
  ]

  rules = Rules<Bool> { ordered: List.filled(100, Rule { when, outcome: true }), otherwise: false }
  if rules.next_change(fields, now: 0) is not none {
    fail Wrong { what: "the next change of a switch behind a seesaw" }
  }
}

// Each limit is over ten times what its check needs, so that a slow machine still passes.
fn cpu(time: Duration) -> tasks.Limits { tasks.Limits { cpu: :total(time) } }

fn main() {
  tasks.isolated(limits: cpu(15s), () => check_many_rules(10_000))
  tasks.isolated(limits: cpu(60s), () => check_many_changes(1_000_000))
  tasks.isolated(limits: cpu(150s), () => check_many_deliveries(1_000_000))
  tasks.isolated(limits: cpu(10s), () => check_many_overrides(1_000_000))
  tasks.isolated(limits: cpu(60s), () => check_overrides_at_one_tick(1_000_000))
  for (rule_count, width) in [(100_000, 1), (4, 5_000), (1, 20_000)] {
    tasks.isolated(limits: cpu(15s), () => check_idle_crossings(rule_count, width))
  }

  tasks.isolated(limits: cpu(15s), () => check_many_tanks(10_000))
  tasks.isolated(limits: cpu(5s), () => check_the_coming_day(8_760))
  tasks.isolated(limits: cpu(30s), () => check_the_coming_day(1_000_000))
  tasks.isolated(limits: cpu(30s), () => check_readings_in_place(1_000_000, 10_000))

  busy = hourly_deliveries(100_000)
  for is_switch_first in [true, false] {
    tasks.isolated(limits: cpu(1s), () => check_a_switch_that_stays_off(busy, is_switch_first))
  }

  tasks.isolated(limits: cpu(5s), () => check_a_switch_anywhere(busy))
  tasks.isolated(limits: cpu(1s), () => check_a_switch_behind_a_seesaw(busy))
  for place in [0, 500, 1_000] {
    tasks.isolated(limits: cpu(5s), () => check_a_busy_comparison_that_stays_false(busy, place))
  }
}
