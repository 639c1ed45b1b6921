// A value that moves steadily, at a rate that may change at known ticks.

import big { Integer }
import ./line { Line, Tick, last_tick }

// The number of ticks that a rate is measured over.
pub type Period = Int where it >= 1

// A piece lasts until the next one starts. Its line is the value times the quantity's period, so
// a fractional rate needs no rounding.
type Piece { first: Tick, line: Line }

pub type Quantity { pub readonly per: Period, pieces: List<Piece> } where pieces.size > 0
  claim every later in 0..@pieces.size {
    every earlier in 0..later { @pieces[earlier].first <= @pieces[later].first }
  }

// A change was dated before one that the quantity already has.
pub data OutOfOrder { at: Tick, latest: Tick }

OutOfOrder is Shown {
  fn text(self) -> Text { "a change at tick {@at} can't follow one at tick {@latest}" }
}

// The exact value at a tick is this number divided by `per`.
pub spec fn Quantity.scaled(self, tick: Int) -> Int { height_of(@pieces, tick) }

spec fn height_of(pieces: [Piece], tick: Int) -> Int {
  last = pieces.last() else return 0
  if last.first <= tick {
    last.line.height(tick)
  } else {
    height_of(pieces[..pieces.size - 1], tick)
  }
}

// A quantity that is `value` at the tick `at`, and from then on moves evenly by `rate` in every
// `per` ticks. It has no value before `at`.
pub fn Quantity.new(at: Tick, value: Int, rate: Int = 0, per: Period = 1) -> Quantity {
  claim result.per == per and result.start() == at and result.latest_change() == at
  claim every tick in at..=last_tick { result.scaled(tick) == value * per + rate * (tick - at) }

  line = Line.through(at, Integer.from_int(value).mul_int(per), Integer.from_int(rate))
  Quantity { per, pieces: [Piece { first: at, line }] }
}

// The first tick at which the quantity has a value.
pub fn Quantity.start(self) -> Tick { @pieces[0].first }

// The tick of the latest change, or the start if there is none. No change can be added before it.
pub fn Quantity.latest_change(self) -> Tick { @pieces[@pieces.size - 1].first }

// From `at` on, moves by `rate` in every `per` ticks, from the value that it has reached by then.
pub fn Quantity.set_rate(edit self, at: Tick, rate: Int) fails OutOfOrder {
  spec before = old self

  claim fails == (at < before.latest_change())
  claim if fails OutOfOrder(late) { late.at == at and late.latest == before.latest_change() }
  claim if succeeds { @continues(before, at) } else { identical(self, before) }
  claim if succeeds {
    every tick in at..=last_tick { @scaled(tick) == before.scaled(at) + rate * (tick - at) }
  }

  reached = @pieces[@pieces.size - 1].line.at(at)
  @add_piece(at, Line.through(at, reached, Integer.from_int(rate)))
}

// Jumps to `value` at the tick `at`, and carries on at the same rate.
pub fn Quantity.set_value(edit self, at: Tick, value: Int) fails OutOfOrder {
  spec before = old self

  claim fails == (at < before.latest_change())
  claim if fails OutOfOrder(late) { late.at == at and late.latest == before.latest_change() }
  claim if succeeds { @continues(before, at) } else { identical(self, before) }
  claim if succeeds {
    every tick in at..=last_tick {
      @scaled(tick) == value * @per + before.scaled(tick) - before.scaled(at)
    }
  }

  rate = @pieces[@pieces.size - 1].line.slope
  @add_piece(at, Line.through(at, Integer.from_int(value).mul_int(@per), rate))
}

// Adds `amount` to the exact value at the tick `at`, and carries on at the same rate. A negative
// amount is a withdrawal.
pub fn Quantity.deliver(edit self, at: Tick, amount: Int) fails OutOfOrder {
  spec before = old self

  claim fails == (at < before.latest_change())
  claim if fails OutOfOrder(late) { late.at == at and late.latest == before.latest_change() }
  claim if succeeds { @continues(before, at) } else { identical(self, before) }
  claim if succeeds {
    every tick in at..=last_tick { @scaled(tick) == before.scaled(tick) + amount * @per }
  }

  line = @pieces[@pieces.size - 1].line
  height = line.at(at).add(Integer.from_int(amount).mul_int(@per))
  @add_piece(at, Line.through(at, height, line.slope))
}

// This quantity has the same past as `before`, up to its latest change, which is at `at`.
pub spec fn Quantity.continues(self, before: Quantity, at: Int) -> Bool {
  @per == before.per
    and @start() == before.start()
    and @latest_change() == at
    and every tick in @start()..at { @scaled(tick) == before.scaled(tick) }
}

fn Quantity.add_piece(edit self, at: Tick, take line: Line) {
  if at < @latest_change() { fail OutOfOrder { at, latest: @latest_change() } }
  @pieces.push(Piece { first: at, line })
}

// The value at a tick, rounded down, or none before the start. This is for showing to people, as
// rules compare the exact value. It's a big integer because a value can grow past any Int.
pub fn Quantity.value_at(self, tick: Tick) -> Integer? {
  claim (result is none) == (tick < @start())
  claim if result is some(whole) {
    whole.value() * @per <= @scaled(tick) < (whole.value() + 1) * @per
  }

  if tick < @start() { return none }
  scaled = stretch_from(self, tick).line.at(tick)
  division = scaled.div_rem_floor(Integer.from_int(@per)) else never
  division.quotient
}

// A value that is `line` divided by `per`, through the tick `last`.
pub data Stretch { line: Line, per: Period, last: Tick }

// Finds how a quantity moves from `first` until its next change.
pub fn stretch_from(quantity: Quantity, first: Tick) -> Stretch {
  proved require quantity.start() <= first
  claim result.per == quantity.per and first <= result.last
  claim every tick in first..=result.last { result.line.height(tick) == quantity.scaled(tick) }

  started = quantity.pieces.partition_point(piece => piece.first <= first)
  last = if quantity.pieces.get(started) is some(next) { next.first - 1 } else { last_tick }
  Stretch { line: quantity.pieces[started - 1].line, per: quantity.per, last }
}
