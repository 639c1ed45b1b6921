import crossings { Fields, NotStarted, Quantity, Rule, Rules, UnknownField, constant, field }

type Status = empty | low | fine

fn tank_rules() -> Rules<Status> {
  Rules {
    ordered: [
      Rule { when: [field("level").at_most(constant(0))], outcome: :empty },
      Rule { when: [field("level").below(constant(20))], outcome: :low },
    ],
    otherwise: :fine,
  }
}

fn tank(level: Quantity) -> Fields { Map.of_pairs([("level", level)]) }

test "the first rule that holds gives the outcome" {
  fields = tank(Quantity(at: 0, value: 100, rate: -3))
  expect tank_rules().outcome_at(fields, 26) == :fine
  expect tank_rules().outcome_at(fields, 27) == :low
  expect tank_rules().outcome_at(fields, 34) == :empty
}

test "a rule needs all of its comparisons, and one with none always holds" {
  level = field("level")
  rules = Rules<Text> {
    ordered: [
      Rule { when: [level.above(constant(2)), level.below(constant(4))], outcome: "inside" },
      Rule { when: [], outcome: "outside" },
    ],
    otherwise: "unreached",
  }

  fields = tank(Quantity(at: 0, value: 0, rate: 1))
  expect [2, 3, 4].map(tick => rules.outcome_at(fields, tick)) == ["outside", "inside", "outside"]
}

test "a misspelled field is refused, even in a rule that isn't reached" {
  var rules = tank_rules()
  rules.ordered.push(Rule { when: [field("levle").above(constant(90))], outcome: :fine })
  fields = tank(Quantity(at: 0, value: 0))
  expect rules.outcome_at(fields, 0) fails UnknownField { name: "levle" }
}

test "a tick before a field's start is refused" {
  fields = tank(Quantity(at: 10, value: 100))
  expect tank_rules().outcome_at(fields, 9) fails NotStarted { name: "level", start: 10 }
}
