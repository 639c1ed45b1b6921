// Ordered rules, and which of them applies.

import ./comparison { Comparison, Fields }

// A rule holds when all of its comparisons do, so one that has none always holds.
pub data Rule<Outcome: Owned> { when: List<Comparison>, outcome: Outcome }

pub spec fn Rule.has_values(self, fields: Fields, tick: Int) -> Bool {
  every part in @when { part.has_values(fields, tick) }
}

pub spec fn Rule.is_true(self, fields: Fields, tick: Int) -> Bool {
  every part in @when { part.is_true(fields, tick) }
}
