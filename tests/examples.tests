import crossings {
  Change, Comparison, Fields, FloorAboveCeiling, NotStarted, OutOfOrder, Quantity, Rule, Rules,
  Span, UnknownField, constant, field, last_tick,
}

type Status = empty | low | fine

fn tank_rules() -> Rules<Status> {
  Rules {
    ordered: [
      Rule { when: [field("level").at_most(constant(0))], outcome: :empty },
      Rule { when: [field("level").below(constant(20))], outcome: :low },
    ],
    otherwise: :fine,
  }
}

fn tank(level: Quantity) -> Fields { Map.of_pairs([("level", level)]) }

test "the first rule that holds gives the outcome" {
  fields = tank(Quantity(at: 0, value: 100, rate: -3))
  expect tank_rules().outcome_at(fields, 26) == :fine
  expect tank_rules().outcome_at(fields, 27) == :low
  expect tank_rules().outcome_at(fields, 34) == :empty
}

test "a rule needs all of its comparisons, and one with none always holds" {
  level = field("level")
  rules = Rules<Text> {
    ordered: [
      Rule { when: [level.above(constant(2)), level.below(constant(4))], outcome: "inside" },
      Rule { when: [], outcome: "outside" },
    ],
    otherwise: "unreached",
  }

  fields = tank(Quantity(at: 0, value: 0, rate: 1))
  expect [2, 3, 4].map(tick => rules.outcome_at(fields, tick)) == ["outside", "inside", "outside"]
}

test "a misspelled field is refused, even in a rule that isn't reached" {
  var rules = tank_rules()
  rules.ordered.push(Rule { when: [field("levle").above(constant(90))], outcome: :fine })
  fields = tank(Quantity(at: 0, value: 0))
  expect rules.outcome_at(fields, 0) fails UnknownField { name: "levle" }
  expect rules.next_change(fields, 0) fails UnknownField { name: "levle" }
  expect rules.timeline(fields, 0) fails UnknownField { name: "levle" }
}

test "a tick before a field's start is refused" {
  fields = tank(Quantity(at: 10, value: 100))
  expect tank_rules().outcome_at(fields, 9) fails NotStarted { name: "level", start: 10 }
  expect tank_rules().next_change(fields, 9) fails NotStarted { name: "level", start: 10 }
  expect tank_rules().timeline(fields, 9) fails NotStarted { name: "level", start: 10 }
}

test "if several fields are at fault, the first that the rules name is refused" {
  fields = tank(Quantity(at: 10, value: 100))
  var rules = tank_rules()
  rules.ordered.push(Rule { when: [field("levle").above(field("limit"))], outcome: :fine })
  expect rules.outcome_at(fields, 9) fails NotStarted { name: "level", start: 10 }
  expect rules.outcome_at(fields, 10) fails UnknownField { name: "levle" }

  rules.ordered.reverse()
  expect rules.outcome_at(fields, 9) fails UnknownField { name: "levle" }
}

test "the order of a rule's comparisons decides which field is refused" {
  when: List<Comparison> = [field("a").above(constant(0)), field("b").above(constant(0))]
  var rules = Rules<Status> { ordered: [Rule { when, outcome: :low }], otherwise: :fine }
  expect rules.timeline(Fields(), 0) fails UnknownField { name: "a" }

  rules.ordered[0].when.reverse()
  expect rules.timeline(Fields(), 0) fails UnknownField { name: "b" }
}

test "a refusal's message says what's wrong" {
  unknown = UnknownField { name: "levle" }
  early = NotStarted { name: "level", start: 10 }
  late = OutOfOrder { at: 4, latest: 5 }
  crossed = FloorAboveCeiling { floor: 5, ceiling: 4 }
  expect "{unknown}" == `there is no field named "levle"`
  expect "{early}" == `the field "level" has no value before tick 10`
  expect "{late}" == "a change at tick 4 can't follow one at tick 5"
  expect "{crossed}" == "a floor of 5 can't be above a ceiling of 4"
}

test "the next change is the first whole tick past the crossing" {
  fields = tank(Quantity(at: 0, value: 100, rate: -3))
  expect tank_rules().next_change(fields, now: 0) == Change { at: 27, outcome: Status.low }
  expect tank_rules().next_change(fields, now: 26) == Change { at: 27, outcome: Status.low }
  expect tank_rules().next_change(fields, now: 27) == Change { at: 34, outcome: Status.empty }
  expect tank_rules().next_change(fields, now: 34) is none
}

test "with a last tick, a change is found on that tick, and not after it" {
  var level = Quantity(at: 0, value: 100, rate: -3)
  level.set_rate(at: 30, rate: -1)
  fields = tank(level)
  rules = tank_rules()
  expect rules.next_change(fields, now: 0, through: 26) is none
  expect rules.next_change(fields, now: 0, through: 27) == Change { at: 27, outcome: Status.low }
  expect rules.next_change(fields, now: 27, through: 39) is none
  expect rules.next_change(fields, now: 27, through: 40) == Change { at: 40, outcome: Status.empty }
}

test "a last tick that isn't after now finds no change, but the fields are still checked" {
  fields = tank(Quantity(at: 0, value: 100, rate: -3))
  through = each(26, 5, Int.min_value())
  var rules = tank_rules()
  expect rules.next_change(fields, 26, through) is none

  rules.ordered.push(Rule { when: [field("b").above(constant(0))], outcome: :low })
  expect rules.next_change(fields, 26, through) fails UnknownField { name: "b" }
}

test "a refill at the tick of a crossing puts it off" {
  var level = Quantity(at: 0, value: 100, rate: -3)
  level.set_value(at: 27, value: 100)
  expect tank_rules().next_change(tank(level), now: 0)?.at == 54

  level.set_rate(at: 53, rate: 0)
  expect tank_rules().next_change(tank(level), now: 0) is none
}

test "a rule that takes over with the same outcome is no change" {
  var rules = tank_rules()
  rules.ordered.push(Rule { when: [field("level").below(constant(50))], outcome: :fine })
  expect rules.next_change(tank(Quantity(at: 0, value: 100, rate: -3)), now: 0)?.at == 27
}

// A NaN doesn't equal itself, and so nor does a record that holds one.
data Alert { status: Status, score: F64 = 0.0 / 0.0 }

test "an outcome that holds a NaN lasts as long as its rule does" {
  rules = Rules<Alert> {
    ordered: [Rule { when: [field("level").below(constant(20))], outcome: Alert { status: :low } }],
    otherwise: Alert { status: :fine },
  }

  var level = Quantity(at: 0, value: 100, rate: -3)
  level.set_rate(at: 10, rate: -5)
  level.set_rate(at: 30, rate: 0)
  expect rules.next_change(tank(level), now: 0)?.at == 21
  expect rules.next_change(tank(level), now: 21) is none
  expect rules.timeline(tank(level), from: 0).map(span => (span.first, span.outcome.status))
    == [(0, Status.fine), (21, Status.low)]
}

// Two prices are equal if they're within a cent, so two that equal a third can still differ.
type Price { cents: Int }

Price is Equal {
  fn equals(self, other: Price) -> Bool { (@cents - other.cents).abs() <= 1 }
}

// The price is 100 until the age of 10, and 101 until 20.
fn prices(final: Int) -> Rules<Price> {
  Rules {
    ordered: [
      Rule { when: [field("age").below(constant(10))], outcome: Price { cents: 100 } },
      Rule { when: [field("age").below(constant(20))], outcome: Price { cents: 101 } },
    ],
    otherwise: Price { cents: final },
  }
}

fn aging() -> Fields { Map.of_pairs([("age", Quantity(at: 0, value: 0, rate: 1))]) }

fn next_price(rules: Rules<Price>, now: Int) -> (Int, Int)? {
  rules.next_change(aging(), now).map(change => (change.at, change.outcome.cents))
}

fn price_spans(rules: Rules<Price>) -> List<(Int, Int, Int)> {
  rules.timeline(aging(), 0, 30).map(span => (span.first, span.last, span.outcome.cents))
}

test "a price that drifts changes once it differs from where it began" {
  expect next_price(prices(102), now: 0) == (20, 102)
  expect next_price(prices(102), now: 10) is none
  expect price_spans(prices(102)) == [(0, 19, 100), (20, 30, 102)]
}

test "a price that jumps is no change if it still equals where it began" {
  expect next_price(prices(99), now: 0) is none
  expect next_price(prices(99), now: 10) == (20, 99)
  expect price_spans(prices(99)) == [(0, 30, 100)]
}

fn level_is(target: Int) -> Rules<Bool> {
  Rules {
    ordered: [Rule { when: [field("level").equal_to(constant(target))], outcome: true }],
    otherwise: false,
  }
}

test "an equality fires for one tick if it falls on one, and otherwise never" {
  fields = tank(Quantity(at: 0, value: 100, rate: -3))
  expect level_is(49).next_change(fields, now: 0) == Change { at: 17, outcome: true }
  expect level_is(49).next_change(fields, now: 17) == Change { at: 18, outcome: false }
  expect level_is(50).next_change(fields, now: 0) is none
}

test "a level that steps over a target can still land on it after its rate changes" {
  var level = Quantity(at: 0, value: 100, rate: -3)
  level.set_rate(at: 20, rate: 5)
  expect level_is(50).next_change(tank(level), now: 0) == Change { at: 22, outcome: true }
  expect level_is(51).next_change(tank(level), now: 0) is none
}

test "two fields are only equal if they meet on a tick" {
  rules = Rules<Bool> {
    ordered: [Rule { when: [field("level").equal_to(field("limit"))], outcome: true }],
    otherwise: false,
  }

  var fields = tank(Quantity(at: 0, value: 0, rate: 1, per: 2))
  fields["limit"] = Quantity(at: -3, value: 3, rate: -1, per: 4)  // Both are 1.5 at tick 3.
  expect rules.next_change(fields, now: 0) == Change { at: 3, outcome: true }

  // These meet at tick 3 1/3. At tick 3 they'd be equal if they were rounded.
  fields["limit"] = Quantity(at: -2, value: 3, rate: -1, per: 4)
  expect rules.next_change(fields, now: 0) is none
}

test "a change is found at the very last tick, and not beyond it" {
  first_tick = Int.min_value()
  fields = tank(Quantity(at: first_tick, value: first_tick, rate: 1))
  expect level_is(last_tick).next_change(fields, now: first_tick)?.at == last_tick
  expect level_is(last_tick).next_change(fields, now: last_tick) is none

  late = tank(Quantity(at: 0, value: -1, rate: 1))
  expect level_is(last_tick).next_change(late, now: 0) is none
}

test "a timeline runs to the last tick, unless it's given an end" {
  var level = Quantity(at: 0, value: 100, rate: -3)
  level.set_rate(at: 40, rate: 10)
  expect tank_rules().timeline(tank(level), from: 0) == [
    Span { first: 0, last: 26, outcome: Status.fine },
    Span { first: 27, last: 33, outcome: Status.low },
    Span { first: 34, last: 42, outcome: Status.empty },
    Span { first: 43, last: 43, outcome: Status.low },
    Span { first: 44, last: last_tick, outcome: Status.fine },
  ]

  expect tank_rules().timeline(tank(level), from: 30, through: 34) == [
    Span { first: 30, last: 33, outcome: Status.low },
    Span { first: 34, last: 34, outcome: Status.empty },
  ]
}

test "a timeline of no ticks is empty" {
  expect tank_rules().timeline(tank(Quantity(at: 0, value: 5)), from: 3, through: 2).is_empty()
}

test "with no rules, one span covers all of time" {
  rules = Rules<Status> { ordered: [], otherwise: :fine }
  whole = Span { first: Int.min_value(), last: last_tick, outcome: Status.fine }
  expect rules.timeline(Fields(), from: Int.min_value()) == [whole]
}
