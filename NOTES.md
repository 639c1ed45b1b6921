# Notes

## Open questions about the spec
- **May a rate be a fraction?** The spec doesn't say. We allow it, as a whole number per so many ticks, and never round. Given values and constants are whole numbers.
- **May a value change at a known time, or only a rate?** We allow both, since tanks get refilled.
- **What is a field's value before the first one given?** It has none. We refuse the question, and don't extend the rate backward.
- **What if no rule matches?** The user has to give an outcome for that.
- **When do two rules have the same outcome?** When `==` says so. So 0.0 after -0.0 is no change, and a NaN after another rule's NaN is one. The alternative is to refuse an outcome that doesn't equal itself.
- **May a new rate have a new period?** No. A quantity keeps its first `per`, so the user picks one that suits all of its rates. Otherwise its exact fractions could grow with every change.
- **May a quantity forget its past?** No. It keeps every change, so that any tick can be asked about, and its memory grows with them. The alternative is a call that drops the changes before some tick.

## Rules that must always hold
1. The timeline says, at every tick that I asked about, what evaluating the rules at that tick would say: the outcome of the first rule that holds.
2. If I sleep until the next change, I miss nothing. If I'm told that there is none, the outcome never changes.
3. I'm never woken for nothing: the outcome at a change differs from the one just before it.
4. An equality that falls between two ticks never fires.
5. A field moves at exactly the rates that I gave, and a change never alters its past.
6. A misspelled field, or one that has no value yet, is refused and never guessed.

## Other rules that a user would notice
- Several changes to a quantity at one tick apply in the order given, and rules only see the result.
- A new value applies at its own tick. A new rate first shows in the value at the tick after.
- A rule with no comparisons always holds.
- Fields that no rule names are ignored, even if they haven't started.
- A timeline that ends before it begins is empty, though its fields are still checked.
- Time ends at the largest Int, and a crossing beyond it is no change.
- Nothing changes while the same rule holds, even if its outcome is a NaN.
