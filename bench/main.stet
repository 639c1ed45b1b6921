// Times a timeline over many rules, over many changes, and over many of both.

import crossings { Fields, Quantity, Rule, Rules, constant, field }

// The outcome is the number of tens in the level, up to `count`.
fn ladder(count: Size) -> Rules<Int> {
  ordered = List.filled_by(count, step => Rule<Int> {
    when: [field("level").below(constant(10 * (step + 1)))],
    outcome: step,
  })

  Rules { ordered, otherwise: count }
}

// A level that climbs past all the rules in `changes` stages, each at a new rate.
fn climb(rules: Size, changes: Size) -> Fields {
  stage = 1_000_000
  var level = Quantity(at: 0, value: 0, per: changes * stage)
  for index in 0..changes {
    level.set_rate(at: index * stage, rate: rules * (10 + index % 2))
  }

  Map.of_pairs([("level", level)])
}

fn main() {
  for (rule_count, change_count) in [(3, 1_000_000), (10_000, 1), (1_000, 10_000)] {
    rules = ladder(rule_count)
    fields = climb(rule_count, change_count)
    began = Clock.monotonic()
    spans = rules.timeline(fields, from: 0)
    took = Clock.monotonic() - began
    Console.print(
      "{rule_count} rules, {change_count} changes: {spans.size} spans in {took.ms()} ms"
    )
  }
}
