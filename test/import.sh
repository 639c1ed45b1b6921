#!/bin/sh
# Adds the package to a new project, as a user would, and releases and runs the README's examples.
# A user's release proves the package's guards again, with less help from its claims, so it can
# fail even though this project's own proofs pass.
set -eu

package=$PWD
user=$(mktemp -d)
trap 'rm -rf "$user"' EXIT

stet new "$user" tool empty
cd "$user"
stet add "$package" local/crossings

readme_example() {
  awk -v wanted="$1" '/^```/ { inside = ($0 == "```stet" && ++seen == wanted); next } inside' \
    "$package/README.md"
}

readme_example 1 > src/main.stet
mkdir src/tank
readme_example 2 > src/tank/main.stet
mkdir src/gauge
readme_example 3 > src/gauge/main.stet

# A release only looks at the code that it builds, so this makes the calls that the examples don't.
mkdir src/rest
cat > src/rest/main.stet <<'END'
import local/crossings { Fields, Quantity, Rule, Rules, constant, field }

// A constant can't hold every type, so this limits how a quantity is stored.
const full: Quantity = Quantity(at: 0, value: 100, rate: -3, per: 2)

fn main() {
  var level = copy full
  level.set_value(at: 10, value: 20)
  Console.print(level.value_at(11)?.decimal() else "none")

  fields: Fields = Map.of_pairs([("level", level)])
  rule = Rule<Text> { when: [field("level").above(constant(18))], outcome: "fine" }
  rules = Rules<Text> { ordered: [rule], otherwise: "low" }
  Console.print(rules.outcome_at(fields, 11))
}
END

# A release also proves the package's claims again, for each of the user's types of outcome.
mkdir src/floats
cat > src/floats/main.stet <<'END'
import local/crossings { Fields, Quantity, Rule, Rules, constant, field }

fn main() {
  fields: Fields = Map.of_pairs([("age", Quantity(at: 0, value: 0, rate: 1))])
  rule = Rule<F64> { when: [field("age").above(constant(30))], outcome: 1.5 }
  surcharge = Rules<F64> { ordered: [rule], otherwise: 1.25 }
  Console.print("{surcharge.outcome_at(fields, 0)}")
  if surcharge.next_change(fields, 0) is some(change) {
    Console.print("{change.outcome} at {change.at}")
  }

  Console.print("{surcharge.timeline(fields, 0).map(span => span.outcome)}")
}
END

# This line makes a release refuse any guard of the package's that it can't prove for itself.
mkdir src/strict
cat > src/strict/main.stet <<'END'
must not panic

import local/crossings { Fields, Quantity, Rule, Rules, constant, field }

fn main() {
  rules = Rules<Text> {
    ordered: [
      Rule { when: [field("level").at_most(constant(0))], outcome: "empty" },
      Rule { when: [field("level").below(constant(20))], outcome: "low" },
    ],
    otherwise: "fine",
  }

  var level = Quantity(at: 0, value: 100, rate: -3)
  level.set_rate(at: 30, rate: -1)
  fields: Fields = Map.of_pairs([("level", level)])

  Console.print(rules.outcome_at(fields, 0))
  if rules.next_change(fields, 0) is some(change) {
    Console.print("{change.outcome} at {change.at}")
  }

  for span in rules.timeline(fields, from: 0, through: 60) {
    Console.print("{span.first}-{span.last} {span.outcome}")
  }

  for reading in [level.value_at(60), level.spill_at(60), level.shortfall_at(60)] {
    Console.print(reading?.decimal() else "none")
  }
}
END

# This does the same for every public call, so add any new one here. Its numbers come from outside,
# so the release has to prove the calls for any that a user could give.
mkdir src/every_call
cat > src/every_call/main.stet <<'END'
must not panic

import local/crossings {
  Fields, Period, Quantity, Rule, Rules, constant, field, shortfall, spill,
}

data Price { cents: F64, tags: List<Text> }

fn ask<Outcome: Owned + Copy + Equal>(outcome: Outcome, fields: Fields, name: Str, n: [Int; 4]) {
  when = [
    field(name).below(constant(n[0])),
    field(name).at_most(spill(name)),
    spill(name).equal_to(shortfall(name)),
    spill(name).other_than(constant(n[1])),
    shortfall(name).at_least(field(name)),
    constant(n[2]).above(field(name)),
  ]

  rules = Rules<Outcome> { ordered: [Rule { when: copy when[..], outcome }], otherwise: outcome }
  is_same = rules.outcome_at(fields, n[0]) == outcome
  is_steady = rules.next_change(fields, n[1], n[3]) is none
  Console.print("{is_same} {is_steady} {rules.timeline(fields, n[2], n[3]).size}")
}

fn main() {
  [a, b, c, d] = Env.args().filter_map(arg => arg.to_int()) else return
  per = Period.of(d) else return
  var level = Quantity(a, b, c, per)
  level.set_limits(a, b, c, overriding: d > 0)
  level.set_rate(b, c, overriding: a > 0)
  level.set_value(c, d, overriding: b > 0)
  level.deliver(d, a, overriding: c > 0)
  readings = [level.value_at(b), level.spill_at(d), level.shortfall_at(c)]
  Console.print(readings.map(reading => reading?.decimal() else "none").join(" "))
  Console.print("{level.start()} to {level.latest_change()}")

  var fields = Fields()
  fields["{a}"] = level
  if edit fields.get("1") is some(tank) { tank.set_value(d, b, overriding: true) }
  ask(a, fields, "1", [a, b, c, d])
  ask(Price { cents: F64(a), tags: [] }, fields, "1", [a, b, c, d])
}
END

stet release

out/main > printed
out/tank >> printed
out/gauge >> printed
out/rest >> printed
out/floats >> printed
out/strict >> printed
out/every_call 1 2 3 4 >> printed
diff - printed <<'END'
low at 27
0-26 fine
27-39 low
40-60 empty
20 spilled, 50 unmet
0-33 fine
34-49 empty
50-83 fine
84-86 empty
87-100 penalty
reorder at 3858
reorder at 3498
18
fine
1.25
1.5 at 31
[1.25, 1.5]
fine
low at 27
0-26 fine
27-39 low
40-60 empty
-20
0
0
2 2 0
1 to 4
true true 1
true true 1
END
