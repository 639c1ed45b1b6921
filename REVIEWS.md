# Reviews

## 2027-01-08, at 3bdcf43: no bug found
Everything was tried from new projects that add the package, as a user's would.
- **Answers.** A released caller agreed with a separate model in exact fractions on 30,000 random histories of three fields. They had all four changes, ordinary and overriding, many at one tick, every refusal and its message, ties, totals, names outside ASCII, and numbers, periods and ticks at the ends of their ranges.
- **Callers.** Programs with 22 types of outcome released and answered rightly, among them optionals, Maps, Decimals, a recursive variant and types with their own `==`. So did one that keeps a quantity with limits in a constant, and overrides a copy while it holds another.
- **Speed.** The ticket's case 7 took 0.2 s. Beside a history of a million changes with limits, a million overrides, refused overrides, or rounds of planning, reading and asking each took under 5 s, about ten times what a tenth of the size did.

### For the owner to decide
None of these breaks the spec or a promise in README.md, but each could hurt a user.
1. **Many rules about one field with many changes are slow.** A timeline of 1,000 rules on a tank's spill, over 100,000 deliveries, took 100 s, though no rule ever came near to holding. README.md gives this cost.
2. **Putting a quantity into `Fields` copies its whole history.** The README's examples change `level`, and then write `fields["level"] = level`. Doing so for each of 1,000 overriding readings took 160 s with a million changes behind them. `fields["level"].set_value(…)` takes microseconds, but no example shows it.
3. **Sleeping from change to change reads all the rules each time.** With 10,000 rules that take over in turn, that took about 6 s in all, where README.md gives 5 ms for their timeline.
4. **A program that says `must not panic` can't be released** if it calls `outcome_at`, `next_change` or `timeline`. Its release counts lookups that this project has proved safe as unproved. One that says `must only panic explicitly` releases.
5. **Overriding limits with a floor above their ceiling drop nothing,** as the open question in NOTES.md says. That seems the safer reading, since a refusal then loses no plans.

## 2027-01-08, at 4919c28: no bug found
This looked where the review above didn't, again from projects that add the package.
- **Known answers.** 20,000 pairs of fields were built to meet at a chosen tick, or just miss it, with numbers of up to 63 bits. 9,441 of them tie exactly there. Another 300 cases had up to 300 rules of up to 16 comparisons, on six fields with up to 400 changes each. All three questions and the readings agreed with a model in exact fractions.
- **Other builds.** Those cases gave the same answers as JavaScript and from Python, and so did 2,010 of them as Wasm.
- **Callers.** The demo ran, and so did eight tasks that override one shared tank. Rules are read from JSON, where a missing `when` or a fractional constant is refused. `Period.of` refuses 0 and -1. `stet publish` passes, a program releases with its archive, and a user's `stet prove deps` passes.
- **Speed and memory.** Each of these took under 2 s: sleeping through two million changes of outcome, a million short timelines in a long history, a million separate tickets, 100,000 equalities that tie at one tick, and 100,000 questions beside as many unused fields. Planning and dropping five million deliveries stayed within 14 MB.

### For the owner to decide
1. **With an `==` that allows a tolerance, rule 3 in NOTES.md doesn't hold.** Say that prices are equal within a cent, and the rules give 100 from tick 0, 101 from 10 and 102 from 20. The next change after 0 is at 20, though the outcomes at 19 and 20 are equal. With 99 in place of 102, there's no change after 0, but after 10 there's one at 20. I don't count this as a bug: each answer is the earliest tick that differs from now, as SPEC.md asks, and no answer could meet both rules. NOTES.md could say so.
2. **`next_change` can't be told how far to look.** If the outcome never changes, each call reads every planned change. With one rule and a year of hourly deliveries planned, asking again at each of the 8,760 took 43 s in all. A `timeline` with a near `through` avoids that, but README.md doesn't suggest it.
3. **The order of a rule's comparisons can decide its speed.** 100 rules each compared a tank that has 100,000 deliveries, and a switch that's always off. Their timeline took 13 s with the tank first, and 3 ms with the switch first. That's within README.md's cost, but it doesn't mention the order.
4. **A late reading drops limits too.** A tank starts at 100, loses 3 a tick, and gets floor 0 at tick 10. After an overriding reading of 70 at tick 9, it reads -203 at tick 100. The ticket asks for that, but the call doesn't say what it dropped, so a caller who wants to plan it again needs their own record.
5. **A quantity can't be saved as JSON or compared with `==`,** and no call returns its rate, limits or changes. To survive a restart, a program has to keep its own log of changes. Starting again from `value_at` loses the fraction, the totals and the plans.
6. **`stet publish` warns that users' proofs can't assume many of the laws in proved.stet,** such as `sleeping_misses_nothing`. It also notes that the package has no LICENSE.
