# Notes

## Open questions about the spec
- **May a repair change an entry that has no mark?** The spec has blank, suspect and trusted entries, and also speaks of finding a mistyped one. Here one unmarked entry may change, but only when no values for the blank and suspect entries would do.
- **What if a stage time `c` isn't the sum of its row?** One equation for each tree is enough only when it is. So the row sums count as conditions of order 2, and a table that breaks one is confirmed to order 1 at most. This refuses the few published methods that break them on purpose.

## Rules that must always hold
1. An order is confirmed only if every condition up to it holds exactly.
2. A table that meets every condition of an order is never told that it fails one.
3. Each rooted tree is generated exactly once.
4. A suggested repair has been rechecked against all the conditions of the claimed order.
5. A repair never changes an entry that I marked as trusted.
6. The numbers that are checked are the ones that I typed, with nothing rounded.
