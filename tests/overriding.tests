// Cases worked out by hand, for changes that override what was planned after them.

import crossings {
  Change, Fields, FloorAboveCeiling, OutOfOrder, Quantity, Rules, constant, field, last_tick,
  shortfall,
}
import ./helpers { rules_of, shortfalls, spills, tank, timeline, values }

fn with_a_planned_delivery() -> Quantity {
  var level = Quantity(at: 0, value: 6_000, rate: -70, per: 60)
  level.set_limits(at: 0, floor: 0, ceiling: 8_000)
  level.deliver(at: 4_320, amount: 5_000)
  level
}

fn supply_rules() -> Rules<Text> {
  rules_of(
    [
      (field("level").at_most(constant(0)), "dry"),
      (field("level").below(constant(1_500)), "reorder"),
    ],
    otherwise: "fine",
  )
}

test "an overriding reading calls off a planned delivery, and leaves the past alone" {
  var level = with_a_planned_delivery()
  expect level.set_value(at: 1_440, value: 3_900) fails OutOfOrder { at: 1_440, latest: 4_320 }

  level.set_value(at: 1_440, value: 3_900, overriding: true)
  expect values(level, [1_439, 1_440]) == "4321 3900"
  expect timeline(supply_rules(), tank(level), through: 10_080)
    == "fine 0-3497, reorder 3498-4782, dry 4783-10080"
}

test "ordinary changes go on from an overriding one" {
  var level = with_a_planned_delivery()
  level.set_value(at: 1_440, value: 3_900, overriding: true)
  expect level.latest_change() == 1_440
  expect level.deliver(at: 1_439, amount: 5_000) fails OutOfOrder { at: 1_439, latest: 1_440 }

  level.deliver(at: 3_000, amount: 5_000)
  expect values(level, [3_000]) == "7080"
  expect supply_rules().next_change(tank(level), now: 1_440)
    == Change<Text> { at: 7_783, outcome: "reorder" }
}

test "an overriding change comes after those at its own tick" {
  var level = Quantity(at: 0, value: 90)
  level.set_limits(at: 0, ceiling: 100)
  level.deliver(at: 5, amount: 30)
  level.deliver(at: 6, amount: 7)
  level.deliver(at: 5, amount: -30, overriding: true)
  expect values(level, [5, 6]) == "70 70"
  expect spills(level, [6]) == "20"
}

test "an overriding rate drops later limits" {
  var level = Quantity(at: 0, value: 80, rate: 2)
  level.set_limits(at: 0, ceiling: 100)
  level.set_limits(at: 20, ceiling: 60)
  level.set_limits(at: 30)
  level.set_rate(at: 5, rate: 1, overriding: true)
  expect values(level, [5, 20, 40]) == "90 100 100"
  expect spills(level, [40]) == "25"
}

test "an overriding delivery of 0 just calls off the plans" {
  var stock = Quantity(at: 0, value: 10, rate: -1, per: 3)
  stock.set_limits(at: 0, floor: 0)
  stock.set_rate(at: 2, rate: 5)
  stock.set_value(at: 9, value: 40)
  stock.deliver(at: 1, amount: 0, overriding: true)
  rules = rules_of([
    (shortfall("level").above(constant(0)), "short"),
    (field("level").equal_to(constant(0)), "zero"),
  ])

  expect timeline(rules, tank(stock), through: 60) == "no 0-29, zero 30-30, short 31-60"
}

test "an overriding change may be at the start, or have nothing to drop" {
  var level = Quantity(at: 0, value: 50, rate: 1)
  level.deliver(at: 1, amount: 10)
  level.set_limits(at: 0, ceiling: 40, overriding: true)
  expect values(level, [0, 3]) == "40 40"
  expect spills(level, [0, 3]) == "10 13"

  level.deliver(at: 3, amount: -5, overriding: true)
  expect values(level, [4]) == "36"
}

test "a dropped change takes its spill and its shortfall with it" {
  var level = Quantity(at: 0, value: 5)
  level.set_limits(at: 0, floor: 0, ceiling: 10)
  level.deliver(at: 1, amount: 20)
  level.deliver(at: last_tick, amount: -30)
  expect spills(level, [last_tick]) == "15" and shortfalls(level, [last_tick]) == "20"

  level.deliver(at: 0, amount: 0, overriding: true)
  expect spills(level, [last_tick]) == "0" and shortfalls(level, [last_tick]) == "0"
}

test "an overriding change before the start is refused with the start, and drops nothing" {
  var level = Quantity(at: 10, value: 1)
  level.deliver(at: 20, amount: 1)
  early = OutOfOrder { at: 9, latest: 10 }
  expect level.set_rate(at: 9, rate: 1, overriding: true) fails OutOfOrder(late) and late == early
  expect level.set_value(at: 9, value: 1, overriding: true) fails OutOfOrder(late) and late == early
  expect level.deliver(at: 9, amount: 1, overriding: true) fails OutOfOrder(late) and late == early
  expect level.set_limits(at: 9, floor: 5, ceiling: 4, overriding: true) fails OutOfOrder(late)
    and late == early

  expect level.latest_change() == 20 and values(level, [9, 10, 20]) == "none 1 2"
}

test "overriding limits whose floor is above their ceiling drop nothing" {
  var level = with_a_planned_delivery()
  expect level.set_limits(
    at: 1_440,
    floor: 5,
    ceiling: 4,
    overriding: true,
  ) fails FloorAboveCeiling { floor: 5, ceiling: 4 }

  expect level.latest_change() == 4_320 and values(level, [4_320]) == "5960"
}

test "a field takes an overriding reading in place, between two questions" {
  rules = rules_of([(field("level").below(constant(1_500)), "reorder")], otherwise: "fine")
  var fields = tank(with_a_planned_delivery())
  expect rules.next_change(fields, now: 0) == Change<Text> { at: 3_858, outcome: "reorder" }

  fields["level"].set_value(at: 1_440, value: 3_900, overriding: true)
  expect rules.next_change(fields, now: 1_440) == Change<Text> { at: 3_498, outcome: "reorder" }
}

test "a change to the original doesn't reach a field" {
  var level = with_a_planned_delivery(), fields = Fields()
  fields["level"] = level
  level.set_value(at: 1_440, value: 3_900, overriding: true)
  expect values(level, [1_440]) == "3900" and values(fields["level"], [1_440]) == "4320"
}
