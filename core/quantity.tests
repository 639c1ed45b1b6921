fn values(quantity: Quantity, ticks: [Tick]) -> Text {
  ticks.map(tick => quantity.value_at(tick)?.decimal() else "none").join(" ")
}

test "a quantity moves steadily, and has no value before its start" {
  expect values(Quantity(at: 10, value: 100, rate: -3), [9, 10, 11, 50]) == "none 100 97 -20"
}

test "a quantity that's given no rate stays where it is" {
  expect values(Quantity(at: 0, value: 7), [0, 1, last_tick]) == "7 7 7"
}

test "a new rate starts from the value reached, and keeps its fraction" {
  var level = Quantity(at: 0, value: 0, rate: 1, per: 3)
  level.set_rate(at: 4, rate: 2)
  expect values(level, [2, 3, 4, 5, 8]) == "0 1 1 2 4"
}

test "a negative value is rounded down too" {
  expect values(Quantity(at: 0, value: 0, rate: -1, per: 2), [1, 2, 3]) == "-1 -1 -2"
}

test "a new value keeps the rate" {
  var level = Quantity(at: 0, value: 10, rate: -1)
  level.set_value(at: 5, value: 100)
  expect values(level, [4, 5, 6]) == "6 100 99"
}

test "a delivery keeps the rate and the fraction" {
  var level = Quantity(at: 0, value: 10, rate: -1, per: 3)
  level.deliver(at: 1, amount: 5)
  level.deliver(at: 5, amount: -20)
  expect values(level, [0, 1, 3, 4, 5, 6, 7]) == "10 14 14 13 -7 -7 -8"
}

test "changes at one tick apply in the order given" {
  var level = Quantity(at: 0, value: 10, rate: -1)
  level.set_rate(at: 5, rate: 7)
  level.set_value(at: 5, value: 100)
  level.set_rate(at: 5, rate: 2)
  expect values(level, [4, 5, 6]) == "6 100 102"
}

test "a change that's out of order is refused, and alters nothing" {
  var level = Quantity(at: 0, value: 10, rate: -1)
  expect level.set_rate(at: -1, rate: 0) fails OutOfOrder { at: -1, latest: 0 }
  level.set_rate(at: 5, rate: 0)
  expect level.set_value(at: 4, value: 0) fails OutOfOrder { at: 4, latest: 5 }
  expect level.deliver(at: 4, amount: 1) fails OutOfOrder { at: 4, latest: 5 }
  expect values(level, [-1, 4, 9]) == "none 6 5"
}

test "the largest numbers don't overflow" {
  huge = Quantity(at: Int.min_value(), value: Int.min_value(), rate: Int.min_value())
  expect values(huge, [last_tick]) == "-170141183460469231731687303715884105728"
}
