#!/bin/sh
# Adds the package to a new project, as a user would, and releases and runs the README's example.
# A user's release proves the package's guards again, with less help from its claims, so it can
# fail even though this project's own proofs pass.
set -eu

package=$PWD
user=$(mktemp -d)
trap 'rm -rf "$user"' EXIT

stet new "$user" tool empty
cd "$user"
stet add "$package" local/crossings
awk '/^```/ { inside = ($0 == "```stet"); next } inside' "$package/README.md" > src/main.stet

# A release only looks at the code that it builds, so this makes the calls that the example doesn't.
mkdir src/rest
cat > src/rest/main.stet <<'END'
import local/crossings { Fields, Quantity, Rule, Rules, constant, field }

fn main() {
  var level = Quantity(at: 0, value: 100, rate: -3, per: 2)
  level.set_value(at: 10, value: 20)
  Console.print(level.value_at(11)?.decimal() else "none")

  fields: Fields = Map.of_pairs([("level", level)])
  rule = Rule<Text> { when: [field("level").above(constant(18))], outcome: "fine" }
  rules = Rules<Text> { ordered: [rule], otherwise: "low" }
  Console.print(rules.outcome_at(fields, 11))
}
END

stet release

out/main > printed
out/rest >> printed
diff - printed <<'END'
low at 27
0-26 fine
27-39 low
40-60 empty
18
fine
END
