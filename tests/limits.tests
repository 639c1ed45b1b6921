// Cases worked out by hand, for quantities that have limits.

import crossings {
  Change, Fields, FloorAboveCeiling, NotStarted, OutOfOrder, Quantity, Rule, Rules, UnknownField,
  constant, field, last_tick, shortfall, spill,
}
import ./helpers { rules_of, shortfalls, spills, tank, timeline, values }

test "a tank that ran dry has no debt to work off" {
  var level = Quantity(at: 0, value: 100, rate: -3)
  level.set_limits(at: 0, floor: 0, ceiling: 100)
  level.set_rate(at: 100, rate: 10)
  rules = rules_of(
    [(field("level").at_most(constant(0)), "empty"), (field("level").below(constant(20)), "low")],
    otherwise: "fine",
  )

  expect timeline(rules, tank(level), through: 200)
    == "fine 0-26, low 27-33, empty 34-100, low 101-101, fine 102-200"
  expect values(level, [200]) == "100"
  expect shortfalls(level, [-1, 0, 200]) == "none 0 200"
  expect spills(level, [-1, 0, 200]) == "none 0 900"
}

test "a limit that's reached between two ticks is equaled at the later one, and is no change" {
  var level = Quantity(at: 0, value: 100, rate: -3)
  level.set_limits(at: 0, floor: 0)
  rules = rules_of([
    (field("level").equal_to(constant(-2)), "negative"),
    (field("level").equal_to(constant(0)), "zero"),
  ])

  expect rules.next_change(tank(level), now: 0) == Change<Text> { at: 34, outcome: "zero" }
  expect rules.next_change(tank(level), now: 34) is none
  expect level.latest_change() == 0

  level.deliver(at: 20, amount: 50)
  expect rules.next_change(tank(level), now: 0) == Change<Text> { at: 50, outcome: "zero" }
}

test "an empty tank keeps its rate, so it drains again after a refill" {
  var level = Quantity(at: 0, value: 10, rate: -3)
  level.set_limits(at: 0, floor: 0)
  level.deliver(at: 50, amount: 7)
  level.set_value(at: 60, value: 5)
  expect values(level, [49, 50, 51, 53, 60, 61, 62, last_tick]) == "0 7 4 0 5 2 0 0"
}

test "each of a tick's changes is cut at once" {
  var level = Quantity(at: 0, value: 90)
  level.set_limits(at: 0, floor: 0, ceiling: 100)
  var reversed = copy level

  level.deliver(at: 5, amount: 30)
  level.deliver(at: 5, amount: -30)
  level.set_value(at: 6, value: 130)
  expect values(level, [5, 6]) == "70 100"
  expect spills(level, [5, 6]) == "20 20"  // What's cut from a new value isn't counted.

  reversed.deliver(at: 5, amount: -30)
  reversed.deliver(at: 5, amount: 30)
  expect values(reversed, [5]) == "90"
  expect spills(reversed, [5]) == "0"

  rules = rules_of([(field("level").at_least(constant(100)), "full")])
  expect rules.next_change(tank(level), now: 0) == Change<Text> { at: 6, outcome: "full" }
}

fn lowered_and_lifted() -> Quantity {
  var level = Quantity(at: 0, value: 80, rate: 2)
  level.set_limits(at: 0, ceiling: 100)
  level.set_limits(at: 20, ceiling: 60)
  level.set_limits(at: 30)
  level
}

test "new limits replace the old ones, and cut the value at their own tick" {
  level = lowered_and_lifted()
  expect values(level, [19, 20, 30, 31]) == "100 60 60 62"
  expect spills(level, [19, 20, 30, 31]) == "18 60 80 80"
}

test "a floor may equal the ceiling" {
  var level = Quantity(at: 0, value: 0, rate: each(-1, 0, 1))
  level.set_limits(at: 1, floor: 5, ceiling: 5)
  expect values(level, [0, 1, 2, last_tick]) == "0 5 5 5"
}

test "refused limits and deliveries alter nothing" {
  var level = lowered_and_lifted()
  expect level.set_limits(at: 40, floor: 5, ceiling: 4) fails FloorAboveCeiling {
    floor: 5,
    ceiling: 4,
  }

  expect level.set_limits(at: 29, floor: 5, ceiling: 4) fails OutOfOrder { at: 29, latest: 30 }
  expect level.deliver(at: 29, amount: 1) fails OutOfOrder { at: 29, latest: 30 }

  level.deliver(at: 30, amount: 1)
  expect values(level, [31]) == "63"
}

test "a total keeps its fraction, and is read rounded down" {
  var stock = Quantity(at: 0, value: 10, rate: -1, per: 3)
  stock.set_limits(at: 0, floor: 0)
  stock.deliver(at: 1, amount: 5)
  expect shortfalls(stock, [47, 48]) == "0 1"

  rules = rules_of([
    (shortfall("level").above(constant(0)), "short"),
    (field("level").equal_to(constant(0)), "zero"),
  ])

  expect timeline(rules, tank(stock), through: 60) == "no 0-44, zero 45-45, short 46-60"
}

test "a total can outgrow an Int" {
  var stock = Quantity(at: 0, value: 0, rate: Int.min_value())
  stock.set_limits(at: 0, floor: 0)
  expect shortfalls(stock, [2]) == "18446744073709551616"
}

test "a total compares with another field" {
  var a = Quantity(at: 0, value: 0, rate: 3), b = Quantity(at: 0, value: 20, rate: -1)
  a.set_limits(at: 0, ceiling: 10)
  b.set_limits(at: 0, floor: 10)
  fields: Fields = Map.of_pairs([("a", a), ("b", b)])
  var rules = rules_of([
    (field("a").equal_to(field("b")), "level"),
    (spill("a").equal_to(field("b")), "exact"),
    (spill("a").at_least(field("b")), "over"),
  ])

  expect timeline(rules, fields, through: last_tick) == "no 0-7, over 8-9, level 10-{last_tick}"

  rules.ordered.push(Rule { when: [spill("c").above(constant(0))], outcome: "spilled" })
  expect rules.outcome_at(fields, 0) fails UnknownField { name: "c" }
  expect rules.next_change(fields, 0) fails UnknownField { name: "c" }
  expect rules.timeline(fields, 0) fails UnknownField { name: "c" }
}

test "a total is refused before its field's start" {
  rules = rules_of([(constant(0).below(each(spill("level"), shortfall("level"))), "cut")])
  fields = tank(Quantity(at: 10, value: 0))
  expect rules.outcome_at(fields, 9) fails NotStarted { name: "level", start: 10 }
  expect rules.outcome_at(fields, 10) == "no"
}

test "a shortfall that's far off is found at once" {
  var stock = Quantity(at: 0, value: 1_000_000_000_000_000_000, rate: -1)
  stock.set_limits(at: 0, floor: 0)
  rules = rules_of([(shortfall("level").above(constant(0)), "short")])
  expect rules.next_change(tank(stock), now: 0)?.at == 1_000_000_000_000_000_001
}
