# crossings

A Stet package that evaluates ordered rules over quantities that grow or shrink steadily, and works out the exact ticks at which the outcome changes. Your program can sleep until then instead of polling.

Add it with `stet add DIR local/crossings`, where DIR is this folder.

```stet
import local/crossings { Fields, Quantity, Rule, Rules, constant, field }

type Status = empty | low | fine

fn main() {
  rules = Rules<Status> {
    ordered: [
      Rule { when: [field("level").at_most(constant(0))], outcome: :empty },
      Rule { when: [field("level").below(constant(20))], outcome: :low },
    ],
    otherwise: :fine,
  }

  var level = Quantity(at: 0, value: 100, rate: -3)
  level.set_rate(at: 30, rate: -1)

  var fields = Fields()
  fields["level"] = level

  if rules.next_change(fields, now: 0) is some(change) {
    Console.print("{change.outcome} at {change.at}")  // low at 27
  }

  for span in rules.timeline(fields, from: 0, through: 60) {
    Console.print("{span.first}-{span.last} {span.outcome}")  // 0-26 fine, 27-39 low, 40-60 empty
  }
}
```

demo/main.stet also compares two fields, and sleeps from one change to the next on the real clock.

## Fields
`Fields` is a Map from names to quantities. A tick is any Int, in a unit of time that you choose.

| Call | What it does |
|-|-|
| `Quantity(at, value, rate = 0, per = 1)` | Starts at `value`, and moves evenly by `rate` in every `per` ticks. If a tick is a minute, `rate: -70, per: 60` loses 70 an hour. |
| `set_rate(at, rate)` | Goes on from the value reached, at a new rate over the same `per`. |
| `set_value(at, value)` | Jumps to a value, and keeps the rate. |
| `value_at(tick)` | Returns the value for display, rounded down to a `big.Integer`, or none before the start. |

Add changes in order of time, or they fail with `OutOfOrder`. A quantity doesn't stop at zero unless you set its rate to 0.

## Rules
The first rule whose comparisons all hold gives the outcome. For "or", give two rules the same outcome. Compare a `field` or a `constant` with another by `below`, `at_most`, `equal_to`, `other_than`, `at_least` or `above`. Values are compared as exact fractions, which never round or overflow. An outcome can be of any type that has `==`.

| Call | What it returns |
|-|-|
| `outcome_at(fields, tick)` | The outcome, by direct evaluation. |
| `next_change(fields, now)` | The earliest later tick with a different outcome, and that outcome, or none if it never changes. |
| `timeline(fields, from, through = last_tick)` | One span for each stretch of the same outcome. Both ends are included. |

Each fails with `UnknownField` if any rule names a field that you didn't give, and with `NotStarted` if it names one that starts after the first tick asked about.

The time taken depends on the rules, changes and crossings, and not on the number of ticks between them. Each change or crossing looks over the rules up to the one that holds. In bench/main.stet, a timeline took 0.4 s for 3 rules and a million changes, 0.2 s for 10,000 rules that take over in turn, and 0.7 s for 1,000 rules and 10,000 changes.

## What's proved
- Direct evaluation gives the outcome of the first rule that holds, on the fields' exact values.
- A timeline covers the ticks asked for, with no gap or overlap, and agrees with direct evaluation at every one. Neighboring spans have different outcomes.
- The next change is the earliest tick with a different outcome. If there is none, the outcome stays the same through the largest Int.
- A steady level only fires an equality with a constant if it reaches it exactly on a tick.
- A quantity follows the values and rates that it was given. A change leaves its past alone, and one that's refused alters nothing.
- A question is refused exactly when a rule names a field that has no value at its first tick. Both searches come to an end.

The proofs are checked for outcomes of Int and Text, rely on the claims of Stet's `big` and std, and are about calls that don't panic. No index or sum in the package can fail. Three assertions are checked at run time: two that a divisor isn't zero, and one that a field that was found is still there.

Only tested are that `below` and the like build the comparison that they name, and what a failure holds. Tests also compare all three calls with a model that steps a tick at a time. Speed is only measured.
