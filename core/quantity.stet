// A value that moves steadily, at a rate and within limits that may change at known ticks.

import big { Integer }
import ./limits { FloorAboveCeiling, Limits }
import ./line { Line, Period, Stretch, Tick, last_tick, scale }
import ./piece { Piece }
import ./state { Measure, State }

// A piece lasts until the next one starts.
pub type Quantity { pub readonly per: Period, pieces: List<Piece> } where pieces.size > 0
  claim are_in_order(@pieces)

  // Neither total is ever negative, or falls.
  claim every tick in @start()..=last_tick {
    @state(tick).spill >= 0 and @state(tick).shortfall >= 0
  }
  claim every tick in @start()..last_tick {
    @state(tick).spill <= @state(tick + 1).spill
      and @state(tick).shortfall <= @state(tick + 1).shortfall
  }

// A change was dated before one that the quantity already has. For an overriding change, `latest`
// is the quantity's start.
pub data OutOfOrder { at: Tick, latest: Tick }

OutOfOrder is Shown {
  fn text(self) -> Text { "a change at tick {@at} can't follow one at tick {@latest}" }
}

// The value, rate, limits and totals at a tick, after that tick's changes.
pub spec fn Quantity.state(self, tick: Int) -> State { state_of(@pieces, @per, tick) }

// The exact value at a tick is this number divided by `per`.
pub spec fn Quantity.scaled(self, tick: Int) -> Int { @state(tick).value }

spec fn are_in_order(pieces: [Piece]) -> Bool {
  every later in 0..pieces.size {
    every earlier in 0..later { pieces[earlier].first <= pieces[later].first }
  }
}

spec fn state_of(pieces: [Piece], per: Period, tick: Int) -> State {
  last = pieces.last() else return State { per, value: 0, rate: 0 }
  if last.first <= tick {
    last.state(per, tick)
  } else {
    state_of(pieces[..pieces.size - 1], per, tick)
  }
}

// A quantity that is `value` at the tick `at`, and from then on moves evenly by `rate` in every
// `per` ticks. It has no value before `at`, and no limits until it's given some.
pub fn Quantity.new(at: Tick, value: Int, rate: Int = 0, per: Period = 1) -> Quantity {
  claim result.per == per and result.start() == at and result.latest_change() == at
  claim every tick in at..=last_tick { result.scaled(tick) == value * per + rate * (tick - at) }
  claim result.moves_from(at, State { per, value: value * per, rate })

  line = Line.through(at, scale(value, per), Integer.from_int(rate))
  Quantity { per, pieces: [Piece { first: at, line }] }
}

// The first tick at which the quantity has a value.
pub fn Quantity.start(self) -> Tick { @pieces[0].first }

// The tick of the latest change, or the start if there is none. Only an overriding change can be
// added before it, and that drops all the changes that are dated after its own tick.
pub fn Quantity.latest_change(self) -> Tick { @pieces[@pieces.size - 1].first }

// From `at` on, moves by `rate` in every `per` ticks, from the value that it has reached by then.
// Here and in the other three changes, `overriding` first drops all the changes dated after `at`.
pub fn Quantity.set_rate(edit self, at: Tick, rate: Int, overriding: Bool = false)
    fails OutOfOrder {
  spec before = old self
  spec earliest = if overriding { before.start() } else { before.latest_change() }

  claim fails == (at < earliest)
  claim if fails OutOfOrder(late) { late.at == at and late.latest == earliest }
  claim if succeeds { @continues(before, at) } else { identical(self, before) }
  claim if succeeds { @moves_from(at, before.state(at).with_rate(rate)) }

  var piece = @next_piece(at, overriding)
  piece.line = Line.through(at, piece.line.at(at), Integer.from_int(rate))
  end_with(edit @pieces, piece)
}

// Jumps to `value` at the tick `at`, or to the nearer limit, and carries on at the same rate. A new
// value is a reading, so what's cut from it is neither spill nor shortfall.
pub fn Quantity.set_value(edit self, at: Tick, value: Int, overriding: Bool = false)
    fails OutOfOrder {
  spec before = old self
  spec earliest = if overriding { before.start() } else { before.latest_change() }

  claim fails == (at < earliest)
  claim if fails OutOfOrder(late) { late.at == at and late.latest == earliest }
  claim if succeeds { @continues(before, at) } else { identical(self, before) }
  claim if succeeds { @moves_from(at, before.state(at).with_value(value)) }

  var piece = @next_piece(at, overriding)
  piece.set_value(value, @per)
  end_with(edit @pieces, piece)
}

// Adds `amount` to the exact value at the tick `at`, as far as the limits allow, and carries on at
// the same rate. A negative amount is a withdrawal.
pub fn Quantity.deliver(edit self, at: Tick, amount: Int, overriding: Bool = false)
    fails OutOfOrder {
  spec before = old self
  spec earliest = if overriding { before.start() } else { before.latest_change() }

  claim fails == (at < earliest)
  claim if fails OutOfOrder(late) { late.at == at and late.latest == earliest }
  claim if succeeds { @continues(before, at) } else { identical(self, before) }
  claim if succeeds { @moves_from(at, before.state(at).with_delivery(amount)) }

  var piece = @next_piece(at, overriding)
  piece.line.raise(scale(amount, @per))
  piece.cut(@per)
  prove piece.first == at and piece.opening(@per) == before.state(at).with_delivery(amount)
  end_with(edit @pieces, piece)
}

// Replaces both limits from the tick `at` on, so one that's left out is removed. A value that's
// outside them is cut to the nearer one.
pub fn Quantity.set_limits(
  edit self,
  at: Tick,
  floor: Int? = none,
  ceiling: Int? = none,
  overriding: Bool = false,
) fails OutOfOrder | FloorAboveCeiling {
  spec before = old self
  spec earliest = if overriding { before.start() } else { before.latest_change() }
  spec are_crossed = floor is some(low) and ceiling is some(high) and low > high

  claim if at < earliest {
    fails OutOfOrder
  } else if are_crossed {
    fails FloorAboveCeiling
  } else {
    succeeds
  }

  claim if fails OutOfOrder(late) { late.at == at and late.latest == earliest }
  claim if fails FloorAboveCeiling(given) { floor == given.floor and ceiling == given.ceiling }
  claim if succeeds { @continues(before, at) } else { identical(self, before) }
  claim if succeeds {
    @moves_from(at, before.state(at).with_limits(Limits { floor, ceiling }))
  }

  var piece = @next_piece(at, overriding)
  piece.set_limits(Limits(floor, ceiling), @per)
  end_with(edit @pieces, piece)
}

// This quantity has the same past as `before`, up to its latest change, which is at `at`.
pub spec fn Quantity.continues(self, before: Quantity, at: Int) -> Bool {
  @per == before.per
    and @start() == before.start()
    and @latest_change() == at
    and every tick in @start()..at { @state(tick) == before.state(tick) }
}

// The quantity is in this state at the tick `at`, and only its rate moves it from then on.
pub spec fn Quantity.moves_from(self, at: Int, state: State) -> Bool {
  every tick in at..=last_tick { @state(tick) == state.after(tick - at) }
}

// A piece for a change to alter, which starts where the old rate and limits lead by the tick `at`.
fn Quantity.next_piece(self, at: Tick, overriding: Bool) -> Piece {
  claim if succeeds { result.first == at and result.opening(@per) == @state(at) }

  earliest = if overriding { @start() } else { @latest_change() }
  if at < earliest { fail OutOfOrder { at, latest: earliest } }

  var piece = Piece { ..@pieces[started_by(@pieces, at) - 1], first: at }
  piece.cut(@per)
  piece
}

// Puts a piece in place of any that start after it. Those are only dropped here, once the change
// can't be refused, so that a refusal leaves them alone.
fn end_with(edit pieces: List<Piece>, take piece: Piece) {
  spec before = old pieces
  spec added = old piece

  proved require are_in_order(pieces)
  claim pieces.size > 0
  claim identical(pieces, before[..started_by(before, added.first)] + [added])
  claim every per: Period, tick: Int {
    state_of(pieces, per, tick)
      == if tick < added.first { state_of(before, per, tick) } else { added.state(per, tick) }
  }

  pieces.truncate(started_by(pieces, piece.first))
  pieces.push(piece)
}

// The number of pieces that start at or before this tick. An ordinary change needs no search.
fn started_by(pieces: [Piece], tick: Tick) -> Int {
  proved require are_in_order(pieces)
  claim 0 <= result <= pieces.size
  claim every index in 0..pieces.size { (pieces[index].first <= tick) == (index < result) }

  if pieces.last() is some(latest) and latest.first <= tick { return pieces.size }
  pieces.partition_point(piece => piece.first <= tick)
}

// The value at a tick, rounded down, or none before the start. This is for showing to people, as
// rules compare the exact value. It's a big integer because a value can grow past any Int.
pub fn Quantity.value_at(self, tick: Tick) -> Integer? {
  claim (result is none) == (tick < @start())
  claim if result is some(whole) {
    whole.value() * @per <= @scaled(tick) < (whole.value() + 1) * @per
  }

  @rounded_at(:value, tick)
}

// All that a ceiling has cut off by this tick, rounded down, or none before the start.
pub fn Quantity.spill_at(self, tick: Tick) -> Integer? {
  claim (result is none) == (tick < @start())
  claim if result is some(whole) {
    whole.value() * @per <= @state(tick).spill < (whole.value() + 1) * @per
  }

  @rounded_at(:spill, tick)
}

// All that a floor has made up by this tick, which is demand that went unmet. It's rounded down, or
// none before the start.
pub fn Quantity.shortfall_at(self, tick: Tick) -> Integer? {
  claim (result is none) == (tick < @start())
  claim if result is some(whole) {
    whole.value() * @per <= @state(tick).shortfall < (whole.value() + 1) * @per
  }

  @rounded_at(:shortfall, tick)
}

fn Quantity.rounded_at(self, measure: Measure, tick: Tick) -> Integer? {
  if tick < @start() { return none }
  scaled = stretch_from(self, measure, tick).line.at(tick)
  division = scaled.div_rem_floor(Integer.from_int(@per)) else never
  division.quotient
}

// Finds how a measure moves from `first` until the next change, or until a limit bends its course.
pub fn stretch_from(quantity: Quantity, measure: Measure, first: Tick) -> Stretch {
  proved require quantity.start() <= first
  claim result.per == quantity.per and first <= result.last
  claim every tick in first..=result.last {
    result.line.height(tick) == quantity.state(tick).scaled(measure)
  }

  // The first piece has always started, so only the others are searched.
  started = 1 + quantity.pieces[1..].partition_point(piece => piece.first <= first)
  last = if quantity.pieces.get(started) is some(next) { next.first - 1 } else { last_tick }
  quantity.pieces[started - 1].stretch(measure, quantity.per, first, last)
}
