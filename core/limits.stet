// A floor and a ceiling, and how far a line is outside them.

import ./line { Line, Period, Stretch, Tick, scale }

pub data Limits { floor: Int? = none, ceiling: Int? = none }
  where not (floor is some(low) and ceiling is some(high) and low > high)

// Limits were given that no value could be within.
pub data FloorAboveCeiling { floor: Int, ceiling: Int }

FloorAboveCeiling is Shown {
  fn text(self) -> Text { "a floor of {@floor} can't be above a ceiling of {@ceiling}" }
}

internal fn Limits.new(floor: Int?, ceiling: Int?) -> Limits {
  if floor is some(low) and ceiling is some(high) and low > high {
    fail FloorAboveCeiling { floor: low, ceiling: high }
  }

  Limits { floor, ceiling }
}

// The value itself if it's within the limits, and otherwise the nearer one.
internal fn Limits.nearest(self, value: Int) -> Int {
  if @floor is some(floor) and value < floor { return floor }
  if @ceiling is some(ceiling) and value > ceiling { return ceiling }
  value
}

// How far a value that is `line` divided by `per` is above the ceiling, from `first` on.
internal fn Limits.excess_from(self, line: Line, per: Period, first: Tick) -> Stretch {
  ceiling = @ceiling else return Stretch.zero(per)
  Stretch.above_zero(line.minus(Line.flat(scale(ceiling, per))), per, first)
}

// How far it's below the floor.
internal fn Limits.lack_from(self, line: Line, per: Period, first: Tick) -> Stretch {
  floor = @floor else return Stretch.zero(per)
  Stretch.above_zero(Line.flat(scale(floor, per)).minus(line), per, first)
}
