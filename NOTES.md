# Notes

## Open questions about the spec
None.

## Rules that must always hold
1. An order is confirmed only if every condition up to it holds exactly. No tolerance gets an order confirmed, or exit code 0, unless it does.
2. A table that meets every condition of an order is never told that it fails one.
3. Each rooted tree is generated exactly once.
4. A suggested repair has been rechecked against all the conditions of the claimed order.
5. A repair never changes an entry that I marked as trusted.
6. The numbers that are checked are the ones that I typed, with nothing rounded.
7. Each failing row, and each failing tree of the lowest order that has one, is counted once.
8. A repair changes at most one entry that I left unmarked, and tells me of every entry that it changes.
9. If the mistake could be in an entry that couldn't be solved for, I'm told so.
10. A repair, whether printed or listed as a choice, never makes my explicit table implicit, except by changing a zero that I marked as suspect.
11. If all the entries above the diagonal are zero, a repair changes none of them that I left unmarked.
12. I'm told that an order is met within a tolerance T exactly when every condition up to it is within T.
13. Every repair that's printed or listed meets the claimed orders with its numbers as they're written, after rounding.
14. A new number in the list of changes is the one in the printed table, digit for digit.
15. An entry that the repair doesn't change is printed as I typed it.
16. A shorter entry never moves the rest of its line, tabs aside.
17. With a tolerance, I'm never told that no repair exists when one does.
18. If an unmarked entry has to change, and marking one would get it repaired, I'm told of that entry. The zeros that count as trusted are left out, as README.md says, and so is a repair that needs a second unmarked entry to change.

## Other rules
- One unmarked entry may change, as a last resort: only when no values for the blank and suspect entries would do.
- The row sums are conditions of order 2, so a table whose stage time `c` isn't the sum of its row is confirmed to order 1 at most.
- A repair needs an `order` line. It restores that order and no more, even if the published table has a higher one.
- If several single entries could each be the mistake, all of those repairs are listed, no table is printed, and the exit code is 1.
- If the blank and suspect entries can't be solved for, no unmarked entry changes, since they might still do. The refusal names each one that a mark would get repaired.
- If just one repair is found, but another entry couldn't be ruled out as the mistake, a warning names that entry. A repair that carries a warning prints its table, and has the exit code that it would have without the warning.
- If the conditions can't settle all the suspect entries, a repair that changes none of them comes first, and then one that changes just one. If an unmarked entry has to change too, only the first of those is looked for.
- An entry that no condition settles keeps its written value, or becomes 0 if it's blank. The result is rechecked like any other.
- A condition counts as nonlinear if any of its terms is a product of unknowns, even if those terms would cancel.
- An entry that a repair changes loses its mark. A suspect entry that was right keeps its mark.
- A repaired entry that's shorter is padded, counting characters, even on a line whose words are one space apart, or if it touches a bar or a comment. One that's followed by a tab or the end of its line isn't.
- A line that has only `-`, `+`, `|` and spaces is a rule, and is skipped wherever it stands.
- `check` refuses a table that has a blank, and takes suspect entries as they're written.
- `check` exits with 0 for a table that has no `order` line, even at order 0.
- Without a tolerance, `check` and a repair's recheck go on past the claimed order, until a condition fails.
- "Off by" is the value found minus the value wanted, cut to two digits and not rounded.
- A table that already has its order is printed unchanged, with no word on whether the conditions settle its suspect entries.
- A repair drops a byte-order mark.
- `check` and `conditions` exit with 101 if their output can't be written.
- Any decimal may have an exponent: `e`, `E`, `d` or `D`, an optional sign, and one to three digits. That sign may be the typographic minus, as a number's may.

### With a tolerance T
- T is written like any number in a table, so it may be a fraction. It has to be above 0 and below 1/p! for the highest claimed order p, and the table needs an `order` line.
- The exit code is 0 if every claimed order holds exactly, else 3 if all are met, else 1.
- A table that already meets its orders is printed unchanged. Otherwise a repair fills the blanks, and prefers to change no suspect entry, then one, then several, and last an unmarked entry.
- An entry that changes alone makes its row's sum exact, or its weights sum to 1. If that value doesn't meet the orders, no other is tried.
- That goes for a lone blank in `a` even if only order 1 is claimed, and there's no warning. Without a tolerance it becomes 0, with a warning.
- Unless a repair gives every claimed order exactly, or `--places` is given, each number that it changes is a plain decimal, rounded ten places past T's first nonzero digit, with halves away from zero.
- A change gives the old number as it was typed, without its mark.
- When several suspects have to change and the result isn't exact, those that are furthest off change first, and the rest keep their digits and marks once the orders are met.
- An order above twice the number of stages s is refused at once if T is at most 1/40^s. A looser T might meet it, so a repair is looked for.
- When an unmarked entry has to change, each one that a `?` on it would get repaired is offered, however little it moves. One whose fit neither meets the orders nor rules them out is named in a warning.
- When several entries are solved for, one that could move by about 0.1 within T keeps the value that was found, and is named in the warning that other repairs may exist, even if the repair is exact.
- A search that finds nothing says "No repair was found", and suggests a looser tolerance.
- If a repair or a choice moves an unmarked entry by at most 100 T, one line says that this may be only rounding, and suggests a looser tolerance. With `--places`, that goes by the written number, or by the solved one if rounding loses the repair.

### With `--places N`
- Only `repair` takes it. N is a whole number from 1 to 100, and anything else exits with 2.
- Each number that a repair changes is a plain decimal, rounded once from the solved value to N places, with halves away from zero and no trailing zeros or point.
- When several entries of a rounded table are fitted together, their solved values have ten more places than N, or than the tolerance would give if that's more.
- A change gives the old number as it was typed, without its mark.
- The repair is chosen by its solved values, and then rounded and rechecked. The exit code describes the rounded table, so an exact repair may be only met within a tolerance.
- If rounding loses the order, the repair is refused, and no other entry is changed instead.
- If rounding loses the order for some of several choices, their entries are named and the rest are listed. No table is printed, even if just one is left.
- More places are never suggested at 100. Without a tolerance, they're suggested only if some lost repair can be written exactly in 100 places.
- An entry that rounds back to the value that was typed isn't changed, so it keeps its spelling and mark. Choices that round to the same table count as one.
