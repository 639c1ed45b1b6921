// Short ways to build rules and read answers, for the cases that are worked out by hand.

import crossings { Comparison, Fields, Quantity, Rule, Rules }

pub fn rules_of(ordered: [(Comparison, Text)], otherwise: Text = "no") -> Rules<Text> {
  Rules { ordered: ordered.map(rule => Rule { when: [rule.0], outcome: rule.1 }), otherwise }
}

pub fn tank(level: Quantity) -> Fields { Map.of_pairs([("level", level)]) }

pub fn timeline(rules: Rules<Text>, fields: Fields, through: Int) -> Text {
  rules.timeline(fields, from: 0, through: through)
    .map(span => "{span.outcome} {span.first}-{span.last}")
    .join(", ")
}

pub fn values(quantity: Quantity, ticks: [Int]) -> Text {
  ticks.map(tick => quantity.value_at(tick)?.decimal() else "none").join(" ")
}

pub fn spills(quantity: Quantity, ticks: [Int]) -> Text {
  ticks.map(tick => quantity.spill_at(tick)?.decimal() else "none").join(" ")
}

pub fn shortfalls(quantity: Quantity, ticks: [Int]) -> Text {
  ticks.map(tick => quantity.shortfall_at(tick)?.decimal() else "none").join(" ")
}
