const level: Term = :field("level")

// Shows ticks 0 to 5, with a # for each one at which the comparison holds.
fn chart(comparison: Comparison, fields: Fields) -> Text {
  [0, 1, 2, 3, 4, 5]
    .map(tick => if evaluate(comparison, fields, tick) { "#" } else { "." })
    .join("")
}

test "each relation, as a field rises through a constant" {
  fields: Fields = Map.of_pairs([("level", Quantity(at: 0, value: 0, rate: 5))])
  expect chart(level.below(:constant(10)), fields) == "##...."
  expect chart(level.at_most(:constant(10)), fields) == "###..."
  expect chart(level.equal_to(:constant(10)), fields) == "..#..."
  expect chart(level.other_than(:constant(10)), fields) == "##.###"
  expect chart(level.at_least(:constant(10)), fields) == "..####"
  expect chart(level.above(:constant(10)), fields) == "...###"
}

test "fields with different periods are compared without rounding" {
  var fields = Fields()
  fields["level"] = Quantity(at: 0, value: 0, rate: 1, per: 2)
  fields["limit"] = Quantity(at: 0, value: 2, rate: -1, per: 6)
  expect chart(level.equal_to(:field("limit")), fields) == "...#.."  // Both are 1.5.
}

test "both sides need a value" {
  fields: Fields = Map.of_pairs([("level", Quantity(at: 3, value: 0))])
  check_values(level.below(:constant(1)), fields, 3)
  expect check_values(level.below(:constant(1)), fields, 2) fails NotStarted {
    name: "level",
    start: 3,
  }

  expect check_values(level.below(:field("limit")), fields, 3) fails UnknownField { name: "limit" }
}
