// Compares the package with a model that steps one tick at a time, and shares none of its code.

import crossings {
  Change, Comparison, Fields, Quantity, Relation, Rule, Rules, Span, Term, constant, field,
}
import random { Rng }

// Everything is small, so that ties, and changes at the same tick, are common.
type Small = Int where -6 <= it <= 6
type Per = Int where 1 <= it <= 3
type Which = Int where 0 <= it <= 1
type Color = red | amber | green

type Event = rate(Small) | value(Small)
data Plan { value: Small, rate: Small, per: Per, events: List<(Small, Event)> }
type Side = field(Which) | constant(Small)
data Check { left: Side, relation: Relation, right: Side }

// A long list of random checks would almost never hold.
data PlainRule { checks: List<Check>, color: Color } where checks.size <= 3

const start = -6
const end = 30

// Each period divides 6, so every value is a whole number of sixths.
fn Plan.sixths_at(self, target: Int) -> Int {
  var sixths: Int = @value * 6, rate: Int = @rate
  for tick in start..=target {
    if tick > start { sixths += rate * 6 / @per }
    for (at, event) in @events {
      if at != tick { continue }
      match event {
        :rate(new_rate) => rate = new_rate
        :value(value) => sixths = value * 6
      }
    }
  }

  sixths
}

fn Side.sixths_at(self, plans: [Plan], tick: Int) -> Int {
  match self {
    :field(which) => plans[which].sixths_at(tick)
    :constant(value) => value * 6
  }
}

fn Check.passes(self, plans: [Plan], tick: Int) -> Bool {
  left = @left.sixths_at(plans, tick)
  right = @right.sixths_at(plans, tick)
  match @relation {
    :below => left < right
    :at_most => left <= right
    :equal_to => left == right
    :other_than => left != right
    :at_least => left >= right
    :above => left > right
  }
}

fn color_at(rules: [PlainRule], plans: [Plan], tick: Int) -> Color {
  rules.first_where(rule => rule.checks.all(one => one.passes(plans, tick)))?.color else :green
}

fn stepped_timeline(rules: [PlainRule], plans: [Plan], from: Int) -> List<Span<Color>> {
  var spans = List<Span<Color>>()
  for tick in from..=end {
    color = color_at(rules, plans, tick)
    if spans.last()?.outcome == color {
      spans[spans.size - 1].last = tick
    } else {
      spans.push(Span { first: tick, last: tick, outcome: color })
    }
  }

  spans
}

fn real_fields(plans: [Plan]) -> Fields {
  var fields = Fields()
  for which, plan in plans {
    var quantity = Quantity(at: start, value: plan.value, rate: plan.rate, per: plan.per)
    for (at, event) in plan.events.sorted_by(dated => dated.0) {
      match event {
        :rate(rate) => quantity.set_rate(at, rate)
        :value(value) => quantity.set_value(at, value)
      }
    }

    fields["{which}"] = quantity
  }

  fields
}

fn Side.term(self) -> Term {
  match self {
    :field(which) => field("{which}")
    :constant(value) => constant(value)
  }
}

// Builds the comparison with the words that a caller would use.
fn Check.real(self) -> Comparison {
  left = @left.term()
  right = @right.term()
  match @relation {
    :below => left.below(right)
    :at_most => left.at_most(right)
    :equal_to => left.equal_to(right)
    :other_than => left.other_than(right)
    :at_least => left.at_least(right)
    :above => left.above(right)
  }
}

fn PlainRule.real(self) -> Rule<Color> {
  Rule { when: @checks.map(one => one.real()), outcome: @color }
}

// Returns the number of spans.
fn compare_with_stepping(plain: [PlainRule], plans: [Plan], from: Int) -> Int {
  rules = Rules<Color> { ordered: plain.map(rule => rule.real()), otherwise: :green }
  fields = real_fields(plans)
  spans = stepped_timeline(plain, plans, from)
  expect rules.timeline(fields, from, end) == spans

  for index, span in spans {
    for tick in span.first..=span.last {
      expect rules.outcome_at(fields, tick) == span.outcome

      found = rules.next_change(fields, tick)
      if spans.get(index + 1) is some(next) {
        expect found == Change { at: next.first, outcome: next.outcome }
      } else if found is some(change) {
        expect change.at > end
        expect color_at(plain, plans, change.at - 1) == span.outcome
        expect color_at(plain, plans, change.at) == change.outcome
          and change.outcome != span.outcome
      }
    }
  }

  spans.size
}

test "every answer agrees with stepping" (rules: List<PlainRule>, plans: [Plan; 2], from: Small) {
  _ = compare_with_stepping(rules, plans, from)
}

fn random_small(edit rng: Rng) -> Small { rng.below(13) - 6 }

fn random_plan(edit rng: Rng) -> Plan {
  events = List<(Small, Event)>.filled_by(rng.below(7), _ => {
    number = random_small(edit rng)
    event: Event = if rng.below(2) == 0 { :rate(number) } else { :value(number) }
    (random_small(edit rng), event)
  })

  Plan {
    value: random_small(edit rng),
    rate: random_small(edit rng),
    per: rng.below(3) + 1,
    events,
  }
}

fn random_rule(edit rng: Rng) -> PlainRule {
  checks = List.filled_by(rng.below(3) + 1, _ => {
    which = rng.below(2)
    right: Side = if rng.below(3) == 0 {
      :field(1 - which)
    } else {
      :constant(random_small(edit rng))
    }

    Check { left: :field(which), relation: Relation.all[rng.below(6)], right }
  })

  PlainRule { checks, color: Color.all[rng.below(3)] }
}

// The outcome seldom changes more than a few times in the generated cases above.
test "busy timelines agree with stepping" {
  var rng = random.new(1), busy = 0
  for _ in 0..2000 {
    rules = List.filled_by(5, _ => random_rule(edit rng))
    plans = List.filled_by(2, _ => random_plan(edit rng))
    if compare_with_stepping(rules, plans, start) >= 6 { busy += 1 }
  }

  expect busy >= 100
}

data Motion { value: Int, rate: Int, per: crossings.Period, turns_at: Int, later_rate: Int }

// These numbers are too large to step through, so this looks at both ends of each span.
test "with any numbers, spans end where the outcome changes" (
  motions: [Motion; 2],
  relation: Relation,
  tick: Int,
) {
  from = min(tick, min(motions[0].turns_at, motions[1].turns_at))
  var fields = Fields()
  for which, motion in motions {
    var quantity = Quantity(at: from, value: motion.value, rate: motion.rate, per: motion.per)
    quantity.set_rate(motion.turns_at, motion.later_rate)
    fields["{which}"] = quantity
  }

  comparison = Comparison { left: :field("0"), relation, right: :field("1") }
  rules = Rules { ordered: [Rule { when: [comparison], outcome: true }], otherwise: false }
  for span in rules.timeline(fields, from) {
    expect rules.outcome_at(fields, span.first) == span.outcome
    expect rules.outcome_at(fields, span.last) == span.outcome
    if span.last < Int.max_value() {
      expect rules.outcome_at(fields, span.last + 1) != span.outcome
    }
  }
}
