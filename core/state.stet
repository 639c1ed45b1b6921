// What a quantity is at one tick, in exact numbers. The claims about quantities are worded in these
// terms.

import ./limits { Limits }
import ./line { Period }

// What can be read from a quantity.
pub type Measure = value | spill | shortfall

// Each exact measure is its number here divided by `per`, so `rate` is what one tick adds.
pub spec data State {
  per: Period,
  value: Int,
  rate: Int,
  limits: Limits = Limits {},
  spill: Int = 0,
  shortfall: Int = 0,
}

internal spec fn State.scaled(self, measure: Measure) -> Int {
  match measure {
    :value => @value
    :spill => @spill
    :shortfall => @shortfall
  }
}

// How far the value is above the ceiling.
pub spec fn State.excess(self) -> Int {
  if @limits.ceiling is some(ceiling) { max(@value - ceiling * @per, 0) } else { 0 }
}

// How far the value is below the floor.
pub spec fn State.lack(self) -> Int {
  if @limits.floor is some(floor) { max(floor * @per - @value, 0) } else { 0 }
}

// Brings the value within the limits, and counts the difference.
pub spec fn State.cut(self) -> State {
  State {
    ..self,
    value: @value - @excess() + @lack(),
    spill: @spill + @excess(),
    shortfall: @shortfall + @lack(),
  }
}

pub spec fn State.after(self, ticks: Int) -> State {
  State { ..self, value: @value + @rate * ticks }.cut()
}

pub spec fn State.with_rate(self, rate: Int) -> State { State { ..self, rate } }

// A new value is a reading, so its cut isn't counted.
pub spec fn State.with_value(self, value: Int) -> State {
  reading = State { ..self, value: value * @per }
  State { ..self, value: reading.cut().value }
}

pub spec fn State.with_delivery(self, amount: Int) -> State {
  State { ..self, value: @value + amount * @per }.cut()
}

pub spec fn State.with_limits(self, limits: Limits) -> State { State { ..self, limits }.cut() }
