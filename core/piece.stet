// How a quantity moves from one change until the next.
//
// A piece's line is the value times the quantity's period, so a fractional rate needs no rounding.
// The line starts within the limits and runs straight through them, and is cut when it's read. So
// nothing is stored when a limit is reached, and a later change has nothing to undo.

import big { Integer }
import ./limits { Limits }
import ./line { Line, Period, Stretch, Tick }
import ./state { Measure, State }

// The totals are those at `first`, and are also multiplied by the period.
pub data Piece {
  first: Tick,
  line: Line,
  limits: Limits = Limits {},
  spill: Integer = Integer.from_int(0),
  shortfall: Integer = Integer.from_int(0),
}

pub spec fn Piece.state(self, per: Period, tick: Int) -> State {
  State {
    per,
    value: @line.height(tick),
    rate: @line.slope.value(),
    limits: @limits,
    spill: @spill.value(),
    shortfall: @shortfall.value(),
  }.cut()
}

// Moves the line so that it starts within the limits, and adds the difference to a total.
pub fn Piece.cut(edit self, per: Period) {
  excess = @limits.excess_from(@line, per, @first).line.at(@first)
  lack = @limits.lack_from(@line, per, @first).line.at(@first)
  @line.raise(lack.sub(excess))
  @spill = @spill.add(excess)
  @shortfall = @shortfall.add(lack)
}

// How a measure moves from `first` until the value reaches or leaves a limit.
pub fn Piece.stretch_from(self, measure: Measure, per: Period, first: Tick) -> Stretch {
  claim result.per == per and first <= result.last
  claim every tick in first..=result.last {
    result.line.height(tick) == @state(per, tick).scaled(measure)
  }

  excess = @limits.excess_from(@line, per, first)
  lack = @limits.lack_from(@line, per, first)
  match measure {
    :value => {
      line = @line.minus(excess.line.minus(lack.line))
      Stretch { line, per, last: min(excess.last, lack.last) }
    }
    :spill => excess.raised(@spill)
    :shortfall => lack.raised(@shortfall)
  }
}
