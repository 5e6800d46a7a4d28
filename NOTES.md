# Notes

## Open questions about the spec
- **Should a repaired entry that's shorter be padded on a line whose words are one space apart?** Here it is, as on any line, so that the next column stays where it was: `3/10 0` becomes `1/5  0`, with two spaces. The owner's example of Dormand and Prince's table as a square has one space there. The alternative is to pad only a line that already has a wider gap, which would shift the columns of some aligned tables.

## Rules that must always hold
1. An order is confirmed only if every condition up to it holds exactly.
2. A table that meets every condition of an order is never told that it fails one.
3. Each rooted tree is generated exactly once.
4. A suggested repair has been rechecked against all the conditions of the claimed order.
5. A repair never changes an entry that I marked as trusted.
6. The numbers that are checked are the ones that I typed, with nothing rounded.
7. Each failing row, and each failing tree of the lowest order that has one, is counted once.
8. A repair changes at most one entry that I left unmarked, and tells me of every entry that it changes.
9. If the mistake could be in an entry that couldn't be solved for, I'm told so.
10. A repair, whether printed or listed as a choice, never makes my explicit table implicit, except by changing a zero that I marked as suspect.
11. If all the entries above the diagonal are zero, a repair changes none of them that I left unmarked.

## Other rules
- One unmarked entry may change, as a last resort: only when no values for the blank and suspect entries would do.
- The row sums are conditions of order 2, so a table whose stage time `c` isn't the sum of its row is confirmed to order 1 at most.
- A repair needs an `order` line. It restores that order and no more, even if the published table has a higher one.
- If several single entries could each be the mistake, all of those repairs are listed, no table is printed, and the exit code is 1.
- If just one repair is found, but another entry couldn't be ruled out as the mistake, a warning names that entry. A repair that carries a warning prints its table and exits with 0.
- If the conditions can't settle all the suspect entries, a repair that changes none of them comes first, and then one that changes just one. If an unmarked entry has to change too, only the first of those is looked for.
- An entry that no condition settles keeps its written value, or becomes 0 if it's blank. The result is rechecked like any other, and the exit code is 0.
- A condition counts as nonlinear if any of its terms is a product of unknowns, even if those terms would cancel.
- An entry that a repair changes loses its mark. A suspect entry that was right keeps its mark.
- A line that has only `-`, `+`, `|` and spaces is a rule, and is skipped wherever it stands.
- `check` refuses a table that has a blank, and takes suspect entries as they're written.
- `check` exits with 0 for a table that has no `order` line, even at order 0.
- `check` and a repair's recheck go on past the claimed order, until a condition fails.
- "Off by" is the value found minus the value wanted, cut to two digits and not rounded.
- A table that already has its order is printed unchanged, with no word on whether the conditions settle its suspect entries.
- A repair drops a byte-order mark.
- `check` and `conditions` exit with 101 if their output can't be written.
