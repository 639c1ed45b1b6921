# Notes

## Open questions about the spec
None.

## Rules that must always hold
1. The timeline says, at every tick that I asked about, what evaluating the rules at that tick would say: the outcome of the first rule that holds.
2. If I sleep until the next change, I miss nothing. If I give no last tick and I'm told that there is none, the outcome never differs from the one at the tick that I asked from.
3. I'm never woken for nothing: the outcome at a change differs from the one just before it, wherever two outcomes that equal a third also equal each other.
4. An equality that falls between two ticks never fires. A field that stops on a limit is still on it at the next tick, so that equality does.
5. A field moves at exactly the rates that I gave, unless a limit holds it, and a change never alters its past.
6. A misspelled field, or one that has no value yet, is refused and never guessed. So are its spill and its shortfall.
7. At every tick, a quantity is within the limits then in force.
8. Nothing goes missing: between new values, a quantity changes by exactly what its rates and deliveries gave, less the spill, plus the shortfall, of that time.
9. A spill and a shortfall start at 0, and never fall.
10. A refused change alters nothing. If it's an overriding one, it drops nothing.
11. A quantity that has taken an overriding change answers every question just as one that was never given the dropped changes.
12. An overriding change leaves every tick before its own as it was.
13. A program that says `must not panic` can be released with any of the package's calls.
14. If I give a last tick, I miss no change through that tick, and I'm told of none after it.
15. The order of a rule's comparisons never alters an outcome, a next change or a timeline.

## Other rules that a user would notice
- At each tick, the movement since the tick before comes first, under the old rate and limits. That tick's changes then apply in the order given, each cut to the limits at once, and rules only see the result.
- A new value, a delivery and new limits apply at their own tick. A new rate first shows in the value at the tick after.
- A quantity on a limit keeps its rate. It leaves as soon as that rate turns inward, with no debt to work off.
- Reaching a limit isn't a change, so it never makes another one out of order.
- Limits that are out of order are refused as that, even if their floor is also above their ceiling.
- An overriding change drops all the changes dated after its tick, for good. It comes after those at its own tick, and becomes the latest change.
- An overriding change is only out of order before the start. The failure's `latest` is then the start.
- A quantity keeps every change that isn't dropped, so any tick can be asked about, and its memory grows with them.
- A `Term` may gain new cases, so a program's own `match` on one may have to add them.
- A rule with no comparisons always holds.
- Fields that no rule names are ignored, even if they haven't started.
- A timeline that ends before it begins is empty, though its fields are still checked.
- Time ends at the largest Int, and a crossing beyond it is no change.
- Two rules have the same outcome when `==` says so. So 0.0 after -0.0 is no change, and a NaN after another rule's NaN is one.
- Nothing changes while the same rule holds, even if its outcome is a NaN.
