fn line(intercept: Int, slope: Int) -> Line {
  Line { intercept: Integer.from_int(intercept), slope: Integer.from_int(slope) }
}

test "a root on a tick is zero for just that tick" {
  expect line(9, -3).sign_run(0) == SignRun { sign: 1, last: 2 }
  expect line(9, -3).sign_run(3) == SignRun { sign: 0, last: 3 }
  expect line(9, -3).sign_run(4) == SignRun { sign: -1, last: last_tick }
}

test "a root between two ticks is never zero" {
  expect line(10, -3).sign_run(0) == SignRun { sign: 1, last: 3 }
  expect line(10, -3).sign_run(4) == SignRun { sign: -1, last: last_tick }
}

test "a root may be at the last tick, or beyond it" {
  expect line(last_tick, -1).sign_run(Int.min_value()) == SignRun { sign: 1, last: last_tick - 1 }

  beyond = Line.through(last_tick, Integer.from_int(5), Integer.from_int(-1))
  expect beyond.sign_run(0) == SignRun { sign: 1, last: last_tick }
}

test "small lines agree with stepping a tick at a time" {
  for intercept in -8..=8 {
    for slope in -4..=4 {
      for first in -10..=10 {
        sign = (intercept + slope * first).sign()
        var last = first
        while last < 20 and (intercept + slope * (last + 1)).sign() == sign { last += 1 }

        // No root here is past 8, so a sign that lasts until 20 lasts forever.
        expected = SignRun { sign, last: if last == 20 { last_tick } else { last } }
        expect line(intercept, slope).sign_run(first) == expected
      }
    }
  }
}
