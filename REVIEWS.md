# Reviews

## 2027-01-08, at 3bdcf43: no bug found
Everything was tried from new projects that add the package, as a user's would.
- **Answers.** A released caller agreed with a separate model in exact fractions on 30,000 random histories of three fields. They had all four changes, ordinary and overriding, many at one tick, every refusal and its message, ties, totals, names outside ASCII, and numbers, periods and ticks at the ends of their ranges.
- **Callers.** Programs with 22 types of outcome released and answered rightly, among them optionals, Maps, Decimals, a recursive variant and types with their own `==`. So did one that keeps a quantity with limits in a constant, and overrides a copy while it holds another.
- **Speed.** The ticket's case 7 took 0.2 s. Beside a history of a million changes with limits, a million overrides, refused overrides, or rounds of planning, reading and asking each took under 5 s, about ten times what a tenth of the size did.

### For the owner to decide
None of these breaks the spec or a promise in README.md, but each could hurt a user.
1. **Many rules about one field with many changes are slow.** A timeline of 1,000 rules on a tank's spill, over 100,000 deliveries, took 100 s, though no rule ever came near to holding. README.md gives this cost.
2. **Putting a quantity into `Fields` copies its whole history.** The README's examples change `level`, and then write `fields["level"] = level`. Doing so for each of 1,000 overriding readings took 160 s with a million changes behind them. `fields["level"].set_value(…)` takes microseconds, but no example shows it.
3. **Sleeping from change to change reads all the rules each time.** With 10,000 rules that take over in turn, that took about 6 s in all, where README.md gives 5 ms for their timeline.
4. **A program that says `must not panic` can't be released** if it calls `outcome_at`, `next_change` or `timeline`. Its release counts lookups that this project has proved safe as unproved. One that says `must only panic explicitly` releases.
5. **Overriding limits with a floor above their ceiling drop nothing,** as the open question in NOTES.md says. That seems the safer reading, since a refusal then loses no plans.
