// Evaluates ordered rules over quantities that grow or shrink steadily, and works out the exact
// ticks at which the outcome changes, so that a caller can sleep until then instead of polling.

pub module

import ./core/comparison { check_values, evaluate }
import ./core/line
import ./core/quantity
import ./core/rule

// A moment, in whatever unit of time you choose. Any Int will do.
pub type Tick = line.Tick

// A value that moves steadily, at a rate that may change at known ticks.
pub type Quantity = quantity.Quantity

// The number of ticks that a rate is measured over, which is at least 1.
pub type Period = quantity.Period

// A Map from each field's name to its Quantity.
pub type Fields = comparison.Fields

pub type Term = comparison.Term
pub type Relation = comparison.Relation
pub type Comparison = comparison.Comparison

// A rule holds when all of its comparisons do. For "or", give two rules the same outcome.
pub type Rule<Outcome: Owned> = rule.Rule<Outcome>

pub type OutOfOrder = quantity.OutOfOrder
pub type UnknownField = comparison.UnknownField
pub type NotStarted = comparison.NotStarted

// The first rule that holds gives the outcome, and `otherwise` is the outcome when none does.
pub data Rules<Outcome: Owned + Copy + Equal> { ordered: List<Rule<Outcome>>, otherwise: Outcome }

// One side of a comparison, as in `field("level").below(constant(100))`.
pub fn field(name: Str) -> Term { :field(name) }

pub fn constant(value: Int) -> Term { :constant(value) }

// Every field that the rules name has a value at this tick, and so at all later ones.
pub spec fn Rules.has_values(self, fields: Fields, tick: Int) -> Bool {
  every rule in @ordered { rule.has_values(fields, tick) }
}

// What the rules mean. Every answer below is proved against this.
pub spec fn Rules.outcome(self, fields: Fields, tick: Int) -> Outcome {
  match @ordered.find_where(rule => rule.is_true(fields, tick)) {
    some(index) => @ordered[index].outcome
    none => @otherwise
  }
}

// Evaluates the rules directly, at one tick.
pub fn Rules.outcome_at(self, fields: Fields, tick: Tick) -> Outcome
    fails UnknownField | NotStarted {
  claim succeeds == @has_values(fields, tick)
  claim if succeeds { result == @outcome(fields, tick) }

  @check_fields(fields, tick)
  for index, rule in @ordered {
    invariant every earlier in 0..index { not @ordered[earlier].is_true(fields, tick) }

    if rule.when.all(part => evaluate(part, fields, tick)) { return rule.outcome }
  }

  @otherwise
}

// This checks even the rules that aren't reached, so that a misspelled field is refused at once,
// and not on the day when its rule first matters.
fn Rules.check_fields(self, fields: Fields, tick: Tick) {
  claim succeeds == @has_values(fields, tick)

  for rule in @ordered {
    for part in rule.when { check_values(part, fields, tick) }
  }
}
