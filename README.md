# rkcheck

Proves the order of a Runge-Kutta coefficient table in exact fractions, and solves for a missing or mistyped entry. Explicit tables, implicit ones and embedded pairs all work.

Build it with `stet release -o out/rkcheck`, and put out/ on your PATH.

    rkcheck check FILE [-n N]   report the order reached and the first N failures (5 by default)
    rkcheck repair FILE         print the table with its blank or wrong entries solved for
    rkcheck conditions ORDER    list each rooted tree and its condition, up to an order

FILE may be `-`, for standard input. The exit code is 0 if the claimed order holds or was restored, 1 if not, and 2 for input that can't be used. It never writes to a file.

## Writing a table
Write it as a paper prints it. tables/ has five published ones.

    # Comments start with a hash.
    order 4

    0   |
    1/2 | 1/2
    1/2 | 0     1/2
    1   | 0     0     ?
    ----+----------------------
        | 1/6!  1/8?  1/3  1/6!

Each stage has its time `c`, a bar and its row of `a`. The weights `b` have nothing before the bar. An embedded pair has two rows of weights, and an order for each, as in `order 5 4`. The rule is optional, and `check` doesn't need the `order` line.

| Entry | Meaning | May `repair` change it? |
|-|-|-|
| `?` | blank | yes |
| `1/8?` | suspect | yes |
| `1/3` | unmarked | one such entry, if the blank and suspect ones can't restore the order |
| `1/6!` | trusted | never |
| left off the end of a row of `a` | zero | never |

Numbers may be whole, fractions or decimals of any length. A decimal means exactly what it says, so `0.3333` isn't `1/3`, and a table that was rounded fails. Square roots can't be written.

## Checking
    $ rkcheck check tables/wicker-skamarock.txt
    Row sums: 3 of 3 hold

    Weights b
      order 1: 1 of 1 hold
      order 2: 1 of 1 hold
      order 3: 1 of 2 hold
        [t,t]  sum b_i c_i^2 should be 1/3, but is 1/4 (off by -8.3e-2)
      Order reached: 2. The claimed order 3 is NOT confirmed.

`[t,t]` is the tree: `t` is a lone node, and brackets join their contents to a new root. Order 2 and above also need each `c` to be the sum of its row.

Each order has about three times as many conditions as the last. A dense table of order 14 takes about a second, and one of order 16 about 12 seconds and 1 GB.

## Repairing
The table goes to standard output with its comments and layout, and what changed goes to standard error. Here two digits are swapped, and nothing is marked:

    $ sed s/64448/64484/ tables/dormand-prince.txt | rkcheck repair - > repaired.txt
    line 8: a[5,3] was 64484/6561, and becomes 64448/6561
    Rechecked: every condition up to order 5 and 4 now holds.

It uses the conditions that are linear in the unknown entries, and then those that the values it found have made linear. If entries are left that only multiply each other, it names them. A repair restores the order, but needn't be the published table, so it tells you when the conditions left it a choice.

## What's proved
These hold for every table, whenever the command finishes. src/theory.stet defines what "has order p" means.
- **The order reached is exact.** Every condition up to it holds, for every rooted tree, and the next order doesn't hold. A claimed order is confirmed exactly when the table has it.
- **The failing trees are real.** Each one's condition is false, it belongs to the lowest order at which a tree fails, and the value found for its left side is right.
- **Each rooted tree is generated exactly once.** Two trees count as the same if they differ only in the sequence of their branches.
- **A repair never changes a trusted entry,** a zero that was left off, or the claimed order.

## What's checked on every run
It's proved that no repair is offered without the first of these checks, and no table's text is rewritten without the second.
- A repair is rechecked against all the conditions by the proved checker, for every row of weights.
- The repaired text is read back, and has to give the table that was rechecked.

## What's only tested
- Reading the table's numbers, marks and orders from its text, and looking an entry up by its place. The proofs start from the table as it was read.
- The wording of reports and equations, their counts, which rows are named as failing, and the exit codes.
- That a repair is found when there is one, so "No repair" isn't proved. Nor is it proved that a repair changes at most one unmarked entry, or that it's the only one.
