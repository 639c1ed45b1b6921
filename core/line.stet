// Straight lines over time, and the ticks at which they cross zero. The arithmetic is on big
// integers, since a rate times a tick times a period can outgrow even an i128.

import big { Integer }

// A moment, in whatever unit of time the caller chooses.
pub type Tick = Int

pub const last_tick: Tick = Int.max_value()

// The number of ticks that a rate is measured over.
pub type Period = Int where it >= 1

pub data Line { intercept: Integer, slope: Integer }

// A value that is `line` divided by `per`, through the tick `last`.
pub data Stretch { line: Line, per: Period, last: Tick }

// A line's sign, which is -1, 0 or 1, and the last tick through which it keeps that sign.
pub data SignRun { sign: Int, last: Tick }

pub spec fn Line.height(self, tick: Int) -> Int { @intercept.value() + @slope.value() * tick }

pub spec fn sign_of(number: Int) -> Int {
  if number < 0 { -1 } else if number == 0 { 0 } else { 1 }
}

// The height that stands for a whole number, on a line that's divided by `per`.
pub fn scale(whole: Int, per: Period) -> Integer { Integer.from_int(whole).mul_int(per) }

pub fn Line.flat(take height: Integer) -> Line {
  Line { intercept: height, slope: Integer.from_int(0) }
}

pub fn Line.zero() -> Line { Line.flat(Integer.from_int(0)) }

pub fn Line.through(tick: Tick, height: Integer, take slope: Integer) -> Line {
  claim result.slope.value() == (old slope).value()
  claim result.height(tick) == height.value()

  Line { intercept: height.sub(slope.mul_int(tick)), slope }
}

pub fn Line.at(self, tick: Tick) -> Integer {
  claim result.value() == @height(tick)

  @intercept.add(@slope.mul_int(tick))
}

pub fn Line.move_to(edit self, tick: Tick, height: Integer) {
  @intercept = height.sub(@slope.mul_int(tick))
}

pub fn Line.raise(edit self, amount: Integer) { @intercept = @intercept.add(amount) }

pub fn Line.times(self, factor: Int) -> Line {
  claim every tick: Tick { result.height(tick) == @height(tick) * factor }

  Line { intercept: @intercept.mul_int(factor), slope: @slope.mul_int(factor) }
}

pub fn Line.plus(self, other: Line) -> Line {
  claim every tick: Tick { result.height(tick) == @height(tick) + other.height(tick) }

  Line { intercept: @intercept.add(other.intercept), slope: @slope.add(other.slope) }
}

pub fn Line.minus(self, other: Line) -> Line {
  claim every tick: Tick { result.height(tick) == @height(tick) - other.height(tick) }

  Line { intercept: @intercept.sub(other.intercept), slope: @slope.sub(other.slope) }
}

// Solves for how long the line keeps the sign that it has at `first`.
pub fn Line.sign_run(self, first: Tick) -> SignRun {
  claim first <= result.last
  claim every tick in first..=result.last { sign_of(@height(tick)) == result.sign }
  claim result.last == last_tick or sign_of(@height(result.last + 1)) != result.sign

  sign = @at(first).sign()
  if @slope.is_zero() or @slope.sign() == sign { return SignRun { sign, last: last_tick } }
  if sign == 0 { return SignRun { sign, last: first } }

  // The line is heading for zero, and reaches it at -intercept / slope.
  root = @intercept.neg().div_rem_floor(@slope) else never
  before_root = if root.remainder.is_zero() { root.quotient.sub_int(1) } else { root.quotient }

  // The root is after `first`, so if it isn't a tick at all, it's beyond the last one.
  SignRun { sign, last: before_root.to_int() else last_tick }
}

pub fn Stretch.zero(per: Period) -> Stretch { Stretch { line: Line.zero(), per, last: last_tick } }

// The greater of the line and zero, from `first` for as long as the line keeps its sign.
pub fn Stretch.above_zero(take line: Line, per: Period, first: Tick) -> Stretch {
  claim result.per == per and first <= result.last
  claim every tick in first..=result.last {
    result.line.height(tick) == max((old line).height(tick), 0)
  }

  run = line.sign_run(first)
  Stretch { line: if run.sign > 0 { line } else { Line.zero() }, per, last: run.last }
}
