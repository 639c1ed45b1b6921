// Comparisons between fields, their totals and constants.

import big { Integer }
import ./line { Line, Stretch, Tick, last_tick }
import ./quantity { Quantity, stretch_from }

// Each field's quantity, by the name that rules use for it.
pub type Fields = Map<Text, Quantity>

pub type Term = field(Text) | constant(Int) | spill(Text) | shortfall(Text)
pub type Relation = below | at_most | equal_to | other_than | at_least | above
pub data Comparison { left: Term, relation: Relation, right: Term }

// A rule names a field that wasn't given.
pub data UnknownField { name: Text }

// A rule names a field that has no value until `start`, which is after the tick asked about.
pub data NotStarted { name: Text, start: Tick }

UnknownField is Shown {
  fn text(self) -> Text { "there is no field named \"{@name}\"" }
}

NotStarted is Shown {
  fn text(self) -> Text { "the field \"{@name}\" has no value before tick {@start}" }
}

pub fn Term.below(take self, take right: Term) -> Comparison {
  claim result.left == old self and result.relation == :below and result.right == old right

  Comparison { left: self, relation: :below, right }
}

pub fn Term.at_most(take self, take right: Term) -> Comparison {
  claim result.left == old self and result.relation == :at_most and result.right == old right

  Comparison { left: self, relation: :at_most, right }
}

pub fn Term.equal_to(take self, take right: Term) -> Comparison {
  claim result.left == old self and result.relation == :equal_to and result.right == old right

  Comparison { left: self, relation: :equal_to, right }
}

pub fn Term.other_than(take self, take right: Term) -> Comparison {
  claim result.left == old self and result.relation == :other_than and result.right == old right

  Comparison { left: self, relation: :other_than, right }
}

pub fn Term.at_least(take self, take right: Term) -> Comparison {
  claim result.left == old self and result.relation == :at_least and result.right == old right

  Comparison { left: self, relation: :at_least, right }
}

pub fn Term.above(take self, take right: Term) -> Comparison {
  claim result.left == old self and result.relation == :above and result.right == old right

  Comparison { left: self, relation: :above, right }
}

pub spec fn Term.has_value(self, fields: Fields, tick: Int) -> Bool {
  match self {
    :field(name) | :spill(name) | :shortfall(name) => {
      fields.get(name) is some(quantity) and quantity.start() <= tick
    }
    :constant(_) => true
  }
}

// A term's exact value is its numerator over its denominator. Neither means anything unless the
// term has a value.
pub spec fn Term.numerator(self, fields: Fields, tick: Int) -> Int {
  match self {
    :field(name) => if fields.get(name) is some(quantity) { quantity.scaled(tick) } else { 0 }
    :constant(value) => value
    :spill(name) => fields.get(name)?.state(tick).spill else 0
    :shortfall(name) => fields.get(name)?.state(tick).shortfall else 0
  }
}

pub spec fn Term.denominator(self, fields: Fields) -> Int {
  match self {
    :field(name) | :spill(name) | :shortfall(name) => fields.get(name)?.per else 1
    :constant(_) => 1
  }
}

pub spec fn Comparison.has_values(self, fields: Fields, tick: Int) -> Bool {
  @left.has_value(fields, tick) and @right.has_value(fields, tick)
}

// `name` is the side that has no value, or the left side if neither has one.
pub spec fn Comparison.first_lacks(self, name: Str, fields: Fields, tick: Int) -> Bool {
  side = if @left.has_value(fields, tick) { @right } else { @left }
  side is :field(named) | :spill(named) | :shortfall(named)
    and named == name
    and not side.has_value(fields, tick)
}

// What a comparison means: it compares two exact fractions.
pub spec fn Comparison.is_true(self, fields: Fields, tick: Int) -> Bool {
  left = @left.numerator(fields, tick) * @right.denominator(fields)
  right = @right.numerator(fields, tick) * @left.denominator(fields)
  match @relation {
    :below => left < right
    :at_most => left <= right
    :equal_to => left == right
    :other_than => left != right
    :at_least => left >= right
    :above => left > right
  }
}

pub fn check_values(comparison: Comparison, fields: Fields, tick: Tick) {
  claim succeeds == comparison.has_values(fields, tick)
  claim if fails UnknownField(refusal) {
    comparison.first_lacks(refusal.name, fields, tick) and not fields.has(refusal.name)
  }

  claim if fails NotStarted(refusal) {
    comparison.first_lacks(refusal.name, fields, tick)
      and fields.get(refusal.name) is some(quantity)
      and refusal.start == quantity.start()
  }

  comparison.left.check_value(fields, tick)
  comparison.right.check_value(fields, tick)
}

fn Term.check_value(self, fields: Fields, tick: Tick) {
  :field(name) | :spill(name) | :shortfall(name) = self else return
  start = look_up(fields, name).start()
  if tick < start { fail NotStarted { name, start } }
}

// A question checks its fields first, so its later lookups are proved to succeed. They still can't
// say `else never`, since a user's `must not panic` would refuse that.
fn look_up(fields: Fields, name: Str) -> read Quantity {
  fields.get(name) else fail UnknownField { name }
}

pub fn evaluate(comparison: Comparison, fields: Fields, tick: Tick) -> Bool {
  proved require comparison.has_values(fields, tick)
  claim succeeds and result == comparison.is_true(fields, tick)

  comparison.relation.accepts(comparison.gap_from(fields, tick).line.at(tick).sign())
}

// Whether something holds, and a tick through which that's sure to stay so. It may stay so longer.
pub data Verdict { holds: Bool, last: Tick }

// The verdict lasts until the two sides meet, part or cross, or either changes course.
pub fn verdict_from(comparison: Comparison, fields: Fields, first: Tick) -> Verdict {
  proved require comparison.has_values(fields, first)
  claim succeeds
    and first <= result.last
    and every tick in first..=result.last { comparison.is_true(fields, tick) == result.holds }

  gap = comparison.gap_from(fields, first)
  run = gap.line.sign_run(first)
  Verdict { holds: comparison.relation.accepts(run.sign), last: min(run.last, gap.last) }
}

// Says whether the relation holds when its left side minus its right has this sign.
fn Relation.accepts(self, sign: Int) -> Bool {
  match self {
    :below => sign < 0
    :at_most => sign <= 0
    :equal_to => sign == 0
    :other_than => sign != 0
    :at_least => sign >= 0
    :above => sign > 0
  }
}

// A line that has the sign of a comparison's left side minus its right, through the tick `last`.
type Gap { line: Line, last: Tick }

fn Comparison.gap_from(self, fields: Fields, first: Tick) -> Gap {
  proved require @has_values(fields, first)
  claim succeeds and first <= result.last and every tick in first..=result.last {
    result.line.height(tick)
      == @left.numerator(fields, tick) * @right.denominator(fields)
        - @right.numerator(fields, tick) * @left.denominator(fields)
  }

  left = @left.stretch(fields, first)
  right = @right.stretch(fields, first)
  Gap {
    line: left.line.times(right.per).minus(right.line.times(left.per)),
    last: min(left.last, right.last),
  }
}

fn Term.stretch(self, fields: Fields, first: Tick) -> Stretch {
  proved require @has_value(fields, first)
  claim succeeds
    and result.per == @denominator(fields)
    and first <= result.last
    and every tick in first..=result.last { result.line.height(tick) == @numerator(fields, tick) }

  match self {
    :field(name) => stretch_from(look_up(fields, name), :value, first)
    :spill(name) => stretch_from(look_up(fields, name), :spill, first)
    :shortfall(name) => stretch_from(look_up(fields, name), :shortfall, first)
    :constant(value) => Stretch {
      line: Line.flat(Integer.from_int(value)),
      per: 1,
      last: last_tick,
    }
  }
}
