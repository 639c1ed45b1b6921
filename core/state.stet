// What a quantity is at one tick, in exact numbers. The claims about quantities are worded in these
// terms, and no code uses them.

import ./limits { Limits }
import ./line { Period }

// The exact value is `value` divided by `per`, so `rate` is what one tick adds to it.
pub spec data State { per: Period, value: Int, rate: Int, limits: Limits }

// How far the value is above the ceiling.
pub spec fn State.excess(self) -> Int {
  if @limits.ceiling is some(ceiling) { max(@value - ceiling * @per, 0) } else { 0 }
}

// How far the value is below the floor.
pub spec fn State.lack(self) -> Int {
  if @limits.floor is some(floor) { max(floor * @per - @value, 0) } else { 0 }
}

pub spec fn State.cut(self) -> State { State { ..self, value: @value - @excess() + @lack() } }

pub spec fn State.after(self, ticks: Int) -> State {
  State { ..self, value: @value + @rate * ticks }.cut()
}

pub spec fn State.with_rate(self, rate: Int) -> State { State { ..self, rate } }

pub spec fn State.with_value(self, value: Int) -> State {
  State { ..self, value: value * @per }.cut()
}

pub spec fn State.with_delivery(self, amount: Int) -> State {
  State { ..self, value: @value + amount * @per }.cut()
}

pub spec fn State.with_limits(self, limits: Limits) -> State { State { ..self, limits }.cut() }
