# crossings

A Stet package that evaluates ordered rules over quantities that grow or shrink steadily, and works out the exact ticks at which the outcome changes. Your program can sleep until then instead of polling.

Add it with `stet add DIR local/crossings`, where DIR is this folder.

```stet
import local/crossings { Fields, Quantity, Rule, Rules, constant, field }

type Status = empty | low | fine

fn main() {
  rules = Rules<Status> {
    ordered: [
      Rule { when: [field("level").at_most(constant(0))], outcome: :empty },
      Rule { when: [field("level").below(constant(20))], outcome: :low },
    ],
    otherwise: :fine,
  }

  var level = Quantity(at: 0, value: 100, rate: -3)
  level.set_rate(at: 30, rate: -1)

  var fields = Fields()
  fields["level"] = level

  if rules.next_change(fields, now: 0) is some(change) {
    Console.print("{change.outcome} at {change.at}")  // low at 27
  }

  for span in rules.timeline(fields, from: 0, through: 60) {
    Console.print("{span.first}-{span.last} {span.outcome}")  // 0-26 fine, 27-39 low, 40-60 empty
  }
}
```

demo/main.stet also compares two fields, and sleeps from one change to the next on the real clock.

## Fields
`Fields` is a Map from names to quantities. A tick is any Int, in a unit of time that you choose.

| Call | What it does |
|-|-|
| `Quantity(at, value, rate = 0, per = 1)` | Starts at `value`, and moves evenly by `rate` in every `per` ticks. If a tick is a minute, `rate: -70, per: 60` loses 70 an hour. |
| `set_rate(at, rate)` | Goes on from the value reached, at a new rate over the same `per`. |
| `set_value(at, value)` | Jumps to a value, and keeps the rate. |
| `deliver(at, amount)` | Adds to the exact value, and keeps the rate. A negative amount is a withdrawal. |
| `set_limits(at, floor = none, ceiling = none)` | Replaces both limits, so one that you leave out is removed. Fails with `FloorAboveCeiling` if the floor is above the ceiling. |
| `value_at(tick)` | Returns the value for display, rounded down to a `big.Integer`, or none before the start. |
| `spill_at(tick)`, `shortfall_at(tick)` | Return all that a ceiling has cut off so far, and all that a floor has made up, in the same way. |

Add changes in order of time, or they fail with `OutOfOrder`, unless you mark them as [overriding](#overriding-a-plan). A quantity doesn't stop at zero unless you give it that floor. `per` has to be at least 1, or your call panics, so check one that comes from outside with `Period.of`.

### A tank with limits
```stet
import local/crossings { Fields, Quantity, Rule, Rules, constant, field, shortfall }

fn main() {
  var level = Quantity(at: 0, value: 100, rate: -3)
  level.set_limits(at: 0, floor: 0, ceiling: 100)
  level.deliver(at: 50, amount: 120)  // It ran dry at 34, and only has room for 100.

  if level.spill_at(50) is some(spilled) and level.shortfall_at(50) is some(unmet) {
    Console.print("{spilled} spilled, {unmet} unmet")  // 20 spilled, 50 unmet
  }

  rules = Rules<Text> {
    ordered: [
      Rule { when: [shortfall("level").above(constant(60))], outcome: "penalty" },
      Rule { when: [field("level").equal_to(constant(0))], outcome: "empty" },
    ],
    otherwise: "fine",
  }

  var fields = Fields()
  fields["level"] = level

  // 0-33 fine, 34-49 empty, 50-83 fine, 84-86 empty, 87-100 penalty
  for span in rules.timeline(fields, from: 0, through: 100) {
    Console.print("{span.first}-{span.last} {span.outcome}")
  }
}
```

A quantity starts with no limits. Once it reaches one, it stays exactly on it while its rate pushes outward. A delivery, a new value or new limits that would leave it outside cut it to the nearer limit. Each cut adds to the spill or the shortfall, except that of a new value, which is only a reading.

### Overriding a plan
```stet
import local/crossings { Fields, Quantity, Rule, Rules, constant, field }

fn main() {
  var level = Quantity(at: 0, value: 6_000, rate: -70, per: 60)
  level.set_limits(at: 0, floor: 0, ceiling: 8_000)
  level.deliver(at: 4_320, amount: 5_000)

  rules = Rules<Text> {
    ordered: [Rule { when: [field("level").below(constant(1_500))], outcome: "reorder" }],
    otherwise: "fine",
  }

  var fields = Fields()
  fields["level"] = level

  if rules.next_change(fields, now: 0) is some(change) {
    Console.print("{change.outcome} at {change.at}")  // reorder at 3858
  }

  // The gauge is read before the delivery is due, which calls it off. Change the field in place.
  fields["level"].set_value(at: 1_440, value: 3_900, overriding: true)

  if rules.next_change(fields, now: 1_440) is some(change) {
    Console.print("{change.outcome} at {change.at}")  // reorder at 3498
  }
}
```

Putting a quantity among the fields copies its whole history, and later changes to the original don't reach the field. So put it there once, and from then on change the field in place, as above. `fields["level"]` panics if there's no such field, so under `must not panic`, reach it with `if edit fields.get("level") is some(tank) { … }`.

`set_rate`, `set_value`, `deliver` and `set_limits` all take `overriding: true`. That drops every change that's dated after `at`, of whatever kind, and then makes this one as usual, after any others at its own tick. What's dropped leaves no trace, so plan it again if you still want it. An overriding delivery of 0 just calls the plans off.

An overriding change only fails with `OutOfOrder` if it's before the start, and `latest` is then the start. One that's refused, for that or with `FloorAboveCeiling`, drops nothing. Its time grows with what it drops, but only with the logarithm of what it keeps.

## Rules
The first rule whose comparisons all hold gives the outcome. For "or", give two rules the same outcome. Compare a `field`, a field's `spill` or `shortfall`, or a `constant` with any other by `below`, `at_most`, `equal_to`, `other_than`, `at_least` or `above`. Values are compared as exact fractions, which never round or overflow. An outcome can be of any type that has `==`.

| Call | What it returns |
|-|-|
| `outcome_at(fields, tick)` | The outcome, by direct evaluation. |
| `next_change(fields, now, through = last_tick)` | The earliest later tick with a different outcome, and that outcome, or none if there is none on or before `through`. |
| `timeline(fields, from, through = last_tick)` | One span for each stretch of the same outcome. Both ends are included. |

Each fails with `UnknownField` if any rule names a field that you didn't give, and with `NotStarted` if it names one that starts after the first tick asked about. That goes for a field's totals too. If several fields are at fault, it fails for the first that the rules name, reading each from left to right.

If you only care about the near future, give `next_change` a last tick, as in `through: now + 1_440`. Changes that are planned after it then cost next to nothing, where otherwise it reads all of a plan that alters nothing. If `through` is at or before `now`, the answer is none, though the fields are still checked.

The time taken depends on the rules, changes and crossings, and not on the number of ticks between them. Each call reads all the rules once. After that, a crossing costs about the logarithm of the number of comparisons, and a change to a field can cost that for each comparison that names it. In bench/main.stet, a timeline took 0.4 s for 3 rules and a million changes, 5 ms for 10,000 rules that take over in turn, and 0.8 s for 1,000 rules about one field that has 10,000 changes. Reaching a limit counts as a crossing, and once a quantity has had limits, its changes take a few times as much time and memory.

Write a rule's comparisons in any order, since that only decides which field a refusal names. One that stays false is soon found wherever it stands, and its rule then costs about as little as that comparison would alone.

### Outcomes that are equal within a tolerance
The next change is judged against the outcome at the tick that you ask from, and a span against its own first tick. So a change is only sure to differ from the tick before it where two outcomes that equal a third also equal each other, as they do with an ordinary `==`.

Say that prices are equal within a cent, and run 100, 101, 102. Asked from the 100, the next change is the 102, though it equals the 101 just before it. Asked from the 101, there is none. If they run 100, 101, 99, there is none from the 100, though the 99 differs from the 101.

## What's proved
- Each of the six comparisons, from `below` to `above`, means what it says, between any two fields, constants or totals. A field's totals are its spill and its shortfall.
- Direct evaluation gives the outcome of the first rule that holds, on the fields' exact values and totals.
- A timeline covers the ticks asked for, with no gap or overlap, and agrees with direct evaluation at every one. Neighboring spans have different outcomes.
- The next change is the earliest tick whose outcome differs from that at the tick asked from. It's never after the last tick that you gave. If there is none, the outcome stays the same through that tick, or through the largest Int if you gave none.
- Where two outcomes that equal a third also equal each other, a change differs from the tick before it, and so does the start of each span after the first.
- The order of a rule's comparisons never alters an outcome, a next change or a timeline. That's proved for outcomes that are text, and tested for a variant.
- A new outcome is only reported when a different rule or `otherwise` takes over, even if the outcome holds a NaN.
- An equality holds at just the ticks at which its sides are exactly equal, so one that falls between two ticks never fires, and one that falls on a tick isn't missed. That goes for two fields too, whatever changes they've had.
- A quantity follows the values, rates, deliveries and limits that it was given and hasn't dropped, in the order given, and `value_at`, `spill_at` and `shortfall_at` round down. A change, overriding or not, leaves every tick before its own as it was.
- Dropped changes leave no trace. After an overriding change, a quantity's readings, its latest change and the rules' outcomes are just what they'd be if it had never been given them.
- At every tick, a quantity is within the limits then in force. Its movement only adds to a total when it ends the tick on that limit, with its rate pushing outward.
- Nothing goes missing: between new values, a quantity changes by exactly what its rates and deliveries gave, less the spill, plus the shortfall.
- Both totals start at 0 and never fall. A new value is cut to the nearer limit, and alters neither.
- An ordinary change is refused with `OutOfOrder` exactly when it's dated before the latest one, or before the start, and an overriding one exactly when it's before the start. Limits that are in order are refused with `FloorAboveCeiling` exactly when their floor is above their ceiling. No other change is refused. A refusal gives the two ticks or limits at fault, and alters and drops nothing.
- A question is refused exactly when a rule names a field that has no value at its first tick. The refusal names the first such field, as `UnknownField` if it wasn't given, and otherwise as `NotStarted` with its start.
- `next_change` and `timeline` never loop forever. Nothing inside the package can panic, and a program that says `must not panic` can make every call.

The claims are beside the code, and the laws about several calls are in proved.stet.

### Where the proofs stop
- Each call is proved here for a few types of outcome, including one that holds a float and whose `==` obeys none of the usual laws. Your own release doesn't prove the rules above again for your type, unless a claim of yours relies on them.
- The proofs rely on the claims of Stet's `big` and std, and are about calls that return. They don't rule out running out of memory.
- `must not panic` also covers your outcome's own `==`, which `next_change` and `timeline` call. Stet refuses one that may panic, or that compares a recursive type, since it could run out of stack.
- They say nothing of how long a call takes. Speed is measured by bench/main.stet, and test/scale.stet only notices a large slowdown.

## What's tested
Only tested are how the time grows, the failures' messages and the defaults of `rate`, `per`, `floor`, `ceiling`, `overriding` and `through`. No rule above depends on a check at run time.

| Where | What it checks |
|-|-|
| tests/model.tests | All three calls and the readings, against a model that steps a tick at a time. It has limits, deliveries, totals, fields that start at different ticks or are missing, and changes that come out of order or override others. |
| tests/large.tests | The same calls with numbers of any size, against a model that finds crossings by bisection. |
| tests/examples.tests, tests/limits.tests, tests/overriding.tests, core/*.tests | Cases worked out by hand. |
| test/scale.stet | The answers for up to 100,000 rules, 20,000 comparisons in one rule and a million changes, deliveries or overriding changes, for a year of questions about the coming day, for readings taken in place between questions, and for a comparison that stays false anywhere in its rule, each within a limit on CPU time. |
| test/import.sh | That a new project can add the package, release the examples above and one whose outcomes are floats, and get their output. Also that it can release every call under `must not panic`. |

`stet prove --thorough` checks the proofs, and `stet test --thorough --scripts` runs all of these.
