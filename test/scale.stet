// Checks every span of timelines that are as large as the benchmark's, since the tests only have
// a few rules and changes.

import crossings { Change, Fields, Quantity, Rule, Rules, Span, constant, field, last_tick }
import tasks

data Wrong { what: Text }

fn tank(level: Quantity) -> Fields { Map.of_pairs([("level", level)]) }

fn level_below(limit: Int, outcome: Int) -> Rule<Int> {
  Rule { when: [field("level").below(constant(limit))], outcome }
}

// The level rises by 1 a tick, so a new rule takes over every ten ticks.
fn check_many_rules(count: Size) {
  rules = Rules<Int> {
    ordered: List.filled_by(count, step => level_below(10 * (step + 1), step)),
    otherwise: count,
  }

  expected = List.filled_by(count + 1, step => Span<Int> {
    first: 10 * step,
    last: if step == count { last_tick } else { 10 * step + 9 },
    outcome: step,
  })

  if rules.timeline(tank(Quantity(at: 0, value: 0, rate: 1)), from: 0) != expected {
    fail Wrong { what: "the timeline of many rules" }
  }
}

// The level falls by 1 a tick, and is refilled to 9 every ten ticks, `count` times in all.
fn check_many_changes(count: Size) {
  var level = Quantity(at: 0, value: 9, rate: -1)
  for refill in 1..=count { level.set_value(at: 10 * refill, value: 9) }
  fields = tank(level)

  expected = List.filled_by(2 * count + 2, half => Span<Int> {
    first: 5 * half,
    last: if half == 2 * count + 1 { last_tick } else { 5 * half + 4 },
    outcome: half % 2,
  })

  low = Rules<Int> { ordered: [level_below(5, 1)], otherwise: 0 }
  if low.timeline(fields, from: 0) != expected {
    fail Wrong { what: "the timeline of many changes" }
  }

  overdrawn = Rules<Int> { ordered: [level_below(0, 1)], otherwise: 0 }
  if overdrawn.next_change(fields, now: 0) != Change { at: 10 * count + 10, outcome: 1 } {
    fail Wrong { what: "the next change after many that alter nothing" }
  }
}

// One rule says that no tank is empty. Each is refilled three times, and the first runs out first.
fn check_many_tanks(count: Size) {
  full = 1_000_000
  var fields = Fields()
  for index in 0..count {
    var level = Quantity(at: 0, value: full, rate: -1)
    for round in 0..3 { level.set_value(at: round * count + index, value: full) }
    fields["tank {index}"] = level
  }

  when = List.filled_by(count, index => field("tank {index}").above(constant(0)))
  supplied = Rules<Bool> { ordered: [Rule { when, outcome: true }], otherwise: false }
  if supplied.next_change(fields, now: 0) != Change { at: 2 * count + full, outcome: false } {
    fail Wrong { what: "the next change of a rule about many tanks" }
  }
}

// This is over ten times what any check needs, so that a slow machine still passes.
const limits = tasks.Limits { cpu: :total(15s) }

fn main() {
  check_many_rules(10_000)
  check_many_changes(1_000_000)
  tasks.isolated(limits: limits, () => check_many_tanks(10_000))
}
