# Notes

## Rules that must always hold
1. An order is confirmed exactly when every condition up to it holds exactly, so a table that has an order is never told that it fails it. No tolerance gets exit code 0 for a claimed order that isn't confirmed.
2. I'm told that an order is met within a tolerance T exactly when every condition up to it is within T.
3. Each rooted tree is generated exactly once.
4. The numbers that are checked are the ones that I typed, with nothing rounded.
5. Each failing row, and each failing tree of the lowest order that has one, is counted once.
6. Every repair that's printed or listed has been rechecked against all the conditions, and meets the claimed orders with its numbers as they're written, after rounding.
7. A repair never changes an entry that I marked as trusted, and changes at most one that I left unmarked.
8. A repair, whether printed or listed, changes no zero that gives `a` its shape, unless I marked it as suspect. Those are the entries above the diagonal if they're all zero, and those on it too if the table is explicit.
9. I'm told of every entry that a repair changes, and its new number is the one in the printed table, digit for digit.
10. I'm told of each entry that could be the mistake: one that couldn't be solved for, and, if an unmarked entry has to change, each that a mark would get repaired. That leaves out the zeros of rule 8, and a repair that needs a second unmarked entry to change.
11. With a tolerance, I'm never told that no repair exists when one does.
12. An entry that the repair doesn't change is printed as I typed it, and a shorter entry never moves the rest of its line, tabs aside.

## Other rules

### Reading and checking
- A line that has only `-`, `+`, `|` and spaces is a rule, and is skipped wherever it stands.
- The sign of a number or an exponent may be the typographic minus.
- T is written like any number in a table, so it may be a fraction.
- `check` refuses a table that has a blank, and takes suspect entries as they're written.
- Without a tolerance, `check` and a repair's recheck go on past the claimed order, until a condition fails.
- "Off by" is the value found minus the value wanted, cut to two digits and not rounded.
- `check` and `conditions` exit with 101 if their output can't be written.

### Choosing a repair
- A repair needs an `order` line. It restores that order and no more, even if the published table has a higher one.
- An order above twice the number of stages s is refused at once, unless a tolerance is above 1/40^s and so might meet it.
- A table that already has its order is printed unchanged, with no word on whether the conditions settle its suspect entries.
- If the conditions can't settle all the suspect entries, a repair that changes none of them comes first, and then one that changes just one. If an unmarked entry has to change too, only the first of those is looked for.
- If the blank and suspect entries can't be solved for, no unmarked entry changes, since they might still do.
- A condition counts as nonlinear if any of its terms is a product of unknowns, even if those terms would cancel.
- An entry that no condition settles keeps its written value, or becomes 0 if it's blank.
- If several single entries could each be the mistake, all of those repairs are listed, no table is printed, and the exit code is 1. Choices that round to the same table count as one.

### Values within a tolerance
- If the value that an entry gets when it changes alone doesn't meet the orders, no other is tried.
- A lone blank in `a` makes its row's sum exact even if only order 1 is claimed, with no warning. Without a tolerance it becomes 0, with a warning.
- When several suspects have to change and the result isn't exact, those that are furthest off change first, and the rest keep their digits and marks once the orders are met.
- The ten places past T's first digit are rounded with halves away from zero. With `--places N`, entries that are fitted together are solved to ten more places than N, or than the tolerance would give if that's more.

### What a repair prints
- An entry that changes loses its mark. A suspect entry that was right, or that rounds back to its typed value, keeps it.
- A shorter entry is padded, counting characters, even on a line whose words are one space apart, or if it touches a bar or a comment. One that's followed by a tab or the end of its line isn't.
- A byte-order mark is dropped.
- With a tolerance or `--places`, a change gives the old number as it was typed, without its mark. Otherwise it gives a fraction.

### Warnings and advice
- A warning changes neither the printed table nor the exit code, and an exact repair can have one.
- An entry in doubt is listed as "Not solved for" if it ends up with its typed value, or as 0 if it was blank, even if it was solved for or rounded to that. Any other is listed as "Solved for, but not settled".
- An unmarked entry whose fit neither meets the orders nor rules them out is named as one that couldn't be solved for.
- With a tolerance, a search that finds nothing suggests a looser one. So does the one line that says that a repair or a choice may be only rounding. With `--places`, its 100 T goes by the written number, or by the solved one if rounding loses the repair.
- More places are never suggested at 100. Without a tolerance, they're suggested only if some lost repair can be written exactly in 100 places.
