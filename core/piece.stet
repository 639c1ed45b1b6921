// How a quantity moves from one change until the next.
//
// A piece's line is the value times the quantity's period, so a fractional rate needs no rounding.
// The line starts within the limits and runs straight through them, and is cut when it's read. So
// nothing is stored when a limit is reached, and a later change has nothing to undo.

import big { Integer }
import ./limits { Limits }
import ./line { Line, Period, Stretch, Tick, scale }
import ./state { Measure, State }

// There's no ledger until limits are first set, so a quantity that has none doesn't pay for them.
pub data Piece { first: Tick, line: Line, ledger: Box<Ledger>? = none }

// The totals are those at the piece's first tick, and are also multiplied by the period.
pub data Ledger {
  limits: Limits,
  spill: Integer = Integer.from_int(0),
  shortfall: Integer = Integer.from_int(0),
}

pub spec fn Piece.state(self, per: Period, tick: Int) -> State {
  @opening(per).after(tick - @first)
}

// The state at the first tick, before any cut.
pub spec fn Piece.opening(self, per: Period) -> State {
  free = State { per, value: @line.height(@first), rate: @line.slope.value() }
  ledger = @ledger else return free
  State {
    ..free,
    limits: ledger.limits,
    spill: ledger.spill.value(),
    shortfall: ledger.shortfall.value(),
  }
}

// Moves the line so that it starts within the limits, and adds the difference to a total.
pub fn Piece.cut(edit self, per: Period) {
  claim @first == old @first and @opening(per) == (old self).opening(per).cut()

  edit ledger = @ledger else return
  excess = ledger.limits.excess_from(@line, per, @first).line.at(@first)
  lack = ledger.limits.lack_from(@line, per, @first).line.at(@first)
  @line.raise(lack.sub(excess))
  ledger.spill = ledger.spill.add(excess)
  ledger.shortfall = ledger.shortfall.add(lack)
}

pub fn Piece.set_value(edit self, value: Int, per: Period) {
  claim @first == old @first and @opening(per) == (old self).opening(per).with_value(value)

  allowed = @ledger?.limits.nearest(value) else value
  @line.move_to(@first, scale(allowed, per))
}

pub fn Piece.set_limits(edit self, limits: Limits, per: Period) {
  claim @first == old @first and @opening(per) == (old self).opening(per).with_limits(limits)

  if edit @ledger is some(ledger) {
    ledger.limits = limits
  } else {
    @ledger = Box.of(Ledger { limits })
  }

  @cut(per)
}

// How a measure moves from `first` through `last`, or until the value reaches or leaves a limit.
pub fn Piece.stretch(self, measure: Measure, per: Period, first: Tick, last: Tick) -> Stretch {
  proved require first <= last
  claim result.per == per and first <= result.last <= last
  claim every tick in first..=result.last {
    result.line.height(tick) == @state(per, tick).scaled(measure)
  }

  if @ledger is some(ledger) { return ledger.stretch(@line, measure, per, first, last) }
  Stretch { line: if measure is :value { @line } else { Line.zero() }, per, last }
}

fn Ledger.stretch(
  self,
  uncut: Line,
  measure: Measure,
  per: Period,
  first: Tick,
  last: Tick,
) -> Stretch {
  excess = @limits.excess_from(uncut, per, first)
  lack = @limits.lack_from(uncut, per, first)
  line = match measure {
    :value => uncut.minus(excess.line).plus(lack.line)
    :spill => Line.flat(@spill).plus(excess.line)
    :shortfall => Line.flat(@shortfall).plus(lack.line)
  }

  Stretch { line, per, last: min(last, min(excess.last, lack.last)) }
}
