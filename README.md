# rkcheck

A Runge-Kutta table tells a simulation how to advance one time step, and one wrong digit in it quietly spoils the accuracy. rkcheck proves a table's order in exact fractions, and solves for a missing or mistyped entry. It works on explicit tables, implicit ones and embedded pairs.

Build it with `stet release -o out/rkcheck`, and put out/ on your PATH. The examples run from this folder, where tables/ has six published tables.

## Checking a table
Write the table as a paper prints it, with the order that it claims. Each stage has its time `c`, a bar and its row of `a`. The weights `b` have nothing before the bar.

    $ cat tables/rk4.txt
    # The classical method of Kutta (1901).
    order 4

    0   |
    1/2 | 1/2
    1/2 | 0    1/2
    1   | 0    0    1
    ----+-------------------
        | 1/6  1/3  1/3  1/6

`check` reports the order that a table reaches, and its first failures. This one claims order 3, and doesn't have it:

    $ rkcheck check tables/wicker-skamarock.txt
    Row sums: 3 of 3 hold

    Weights b
      order 1: 1 of 1 hold
      order 2: 1 of 1 hold
      order 3: 1 of 2 hold
        [t,t]  sum b_i c_i^2 should be 1/3, but is 1/4 (off by -8.3e-2)
      Order reached: 2. The claimed order 3 is NOT confirmed.

There's one condition for each rooted tree, such as `[t,t]`, where `t` is a lone node and brackets join their contents to a new root. Order 2 and above also need each `c` to be the sum of its row.

## Repairing a table
`repair` prints the mended table with its comments and layout, and says what changed on standard error. It never writes to a file. Here two digits are swapped, and it finds them:

    $ sed s/64448/64484/ tables/dormand-prince.txt | rkcheck repair - > repaired.txt
    line 8: a[5,3] was 64484/6561, and becomes 64448/6561
    Rechecked: every condition up to order 5 and 4 now holds.

You can mark the entries to say what you know of them:

| Entry | Meaning | May `repair` change it? |
|-|-|-|
| `?` | blank | yes |
| `1/8?` | suspect | yes |
| `1/3` | unmarked | one such entry, if the blank and suspect ones can't restore the order |
| `1/6!` | trusted | never |

A decimal means exactly what it says, so `0.3333` isn't `1/3`, and a table that was rounded needs [a tolerance](#rounded-tables).

## Commands
    rkcheck check FILE [-n N]   report the order reached and the first N failures (5 by default)
    rkcheck repair FILE         print the table with its blank or wrong entries solved for
    rkcheck conditions ORDER    list each rooted tree and its condition, up to an order

FILE may be `-`, for standard input. `check` and `repair` take `--tolerance T`, and `repair` takes [`--places N`](#choosing-the-decimal-places).

The exit code is 0 if every claimed order holds exactly, 3 if they're all met but only within a tolerance, and otherwise 1. For `repair`, 0 and 3 describe the printed table. Input that can't be used gets 2.

## What's proved
These hold for every table that the command accepts, whenever it finishes. They're about the results that it works out and the table that `repair` prints, and not about its reports and messages.

For checking:
- **The table that's checked is the one that you typed.** Each number, mark and claimed order is read into its own place, and nothing is rounded or added. A row that's too long is refused, as is the wrong number of weights or orders. An entry with a `!` is either trusted or refused.
- **The order reached is exact.** Every condition up to it holds, and the next order doesn't hold.
- **`check` chooses exit code 0 exactly when every claimed order holds exactly,** with or without a tolerance. A table with no `order` line claims nothing, so it gets 0 whatever its order.
- **With a tolerance, `check` chooses 0 or 3 exactly when every condition up to each claimed order is within the T that you typed.** Each error that it measures is the true one, and each row, and each tree of an order that it measures, counts once.
- **The failures are real, and none is missed.** Without a tolerance, the checker finds each stage whose time isn't its row's sum, from the top down, and each failing tree of the lowest order that has one. Each is found once, with its true sum.
- **Each rooted tree is generated exactly once.** Two trees count as the same if they differ only in the sequence of their branches.
- **An equation's right side is the number that's checked against,** and a fraction's text means exactly that fraction.

For repairing, where the last three also hold for each of several choices:
- **`repair` chooses exit code 0 only if the repaired table has its claimed orders exactly,** whatever the options.
- **A repair never changes a trusted entry,** a zero that was left off, or the claimed order. An entry that you typed with a `!` is printed in the same place, with the same value and its `!`.
- **An explicit table stays explicit,** unless a zero that you marked as suspect changes. And if every entry above the diagonal is zero, none of the unmarked ones there changes. A table with a blank on the diagonal doesn't count as explicit, and one with a blank above it gets neither promise.
- **A repair changes one unmarked entry at most.** It records each entry that it changes, once, and no other.

The promises about repairs rely on two checks that are made on every run, and it's proved that neither can be skipped. Each repair or choice is rechecked against all the conditions by the proved checker, after any rounding. The repaired text is then read back, and if it didn't give the table that was rechecked, the command would stop and print no table.

The proofs take the claims of Stet's libraries as given, including its big integers, and rest on definitions that are there to be read. src/theory.stet and src/trees.stet say what it means to have or meet an order, src/notation.stet what a word means, src/layout.stet which word is which entry, and src/soundness.stet what a repair may do.

## What's only tested
- **Finding a repair is only tested, so "No repair" isn't proved.** Nor is it proved that an unmarked entry changes only as a last resort, that you're told of each entry that a `?` would get repaired, or that a repair with no warning is the only one.
- **Reports and messages are only tested.** That includes the order, verdict, counts, errors, names and line numbers that they show, that fractions are in lowest terms, and that a new number has the same digits in the list of changes as in the table.
- Tests show that a well-formed table is accepted, which is proved only of each entry by itself.
- Tests read back the tree and the left side of every equation up to order 12, and work out those up to order 10 as they're printed, on one table.
- Tests show that a repair keeps your comments, your layout and the spelling of other entries, and that zeros which count as trusted act as if they had a `!`.
- Tests cover the command line, passing the chosen exit code on, and the other exit codes.
- Tests cover the rest of what the two options do: which values are refused, where a report stops, which repair is preferred, that it's chosen before rounding, how its numbers are found and written, and the warnings and advice.

## Details and limits

### Writing a table
A comment starts with `#`, and the rule above the weights is optional. `check` needs the `order` line only with a tolerance. An embedded pair has two rows of weights and an order for each, as in `order 5 4`. Entries that are left off the end of a row of `a` are zeros.

Numbers may be whole, fractions or decimals of any length, but square roots can't be written. A decimal may have an exponent, which is `e`, `E`, `d` or `D`, an optional sign and one to three digits, as in `5e-1` or `1.d0/3.d0`.

### What a repair can find
`repair` uses the conditions that are linear in the unknown entries, and then those that its values have made linear. If entries are left that only multiply each other, it names them, and any unmarked entry that a `?` would get repaired.

A repair needn't be the published table. You're told when the conditions left a choice, or when the mistake could be in an entry that couldn't be solved for. But if the blank and suspect entries can make up for a typo elsewhere, that typo goes unnoticed.

### Zeros that are written out
You can write `a` as a square. If every entry above the diagonal is zero, the unmarked ones there count as trusted. If the diagonal is all zero as well, so do the unmarked ones on it. A zero counts whatever its spelling or mark, but a blank isn't a zero. Every other zero is an ordinary entry, and `0?` may change wherever it is.

**If the mistake is a zero that counts as trusted, it's found only when you mark it** as `0?`. Until then you get "No repair", or a repair of some other entry, and no warning names that zero.

### Rounded tables
With `--tolerance T`, a claimed order is *met* if the exact error of every condition up to it is at most T in size, including the row sums from order 2. It's *confirmed* only if they hold exactly. T has to be above 0 and below 1/p!, where p is the highest claimed order. Ten to a hundred times the table's error works well.

    $ rkcheck check tables/imex-ars343.txt --tolerance 1e-8
    Row sums: 3 of 3 within 1e-8 (largest error 5.0e-10)

    Weights b
      order 1: 1 of 1 within 1e-8 (largest error 5.0e-10)
      order 2: 1 of 1 within 1e-8 (largest error 5.0e-10)
      order 3: 2 of 2 within 1e-8 (largest error 5.9e-10)
      The claimed order 3 is met within 1e-8, but NOT confirmed.

The report on each row of weights stops at its claimed order, or at the first order with a failing tree.

`repair` prints a table unchanged if it already meets its orders. Otherwise it fills the blanks, and prefers to change no suspect entry, then one, then several, and last an unmarked entry. An entry that changes alone makes its row's sum exact, or its weights sum to 1, while several get any values that meet the orders. Values that give the orders exactly are written as fractions. Others are plain decimals, rounded ten places past T's first nonzero digit.

A tolerance has these limits:
- **A typo smaller than T may go unseen,** and one about the size of T can give many choices. You're offered each unmarked entry that a `?` would get repaired, however little it moves.
- **A solved value carries the other entries' rounding,** so its last digits needn't be the published ones. Solving for several entries can magnify that.
- **A solved entry is only called unsettled if it could move by about 0.1,** with the others making up for it, while the errors change by no more than T. That goes by the conditions' slopes at the repair. It catches an entry that the exact table leaves free, but not one that could move by 0.05, and a very loose T warns of entries that the exact table settles.
- **A T close to the table's own error can hide a repair, or blame a correct entry.** So a search that finds nothing says only "No repair was found", and if an unmarked entry moves by 100 T or less, you're told that this may be only rounding. A far larger T makes weak conditions look like rounding, which can hide a repair too.

### Choosing the decimal places
`repair --places N` writes each number that changes as a plain decimal, with or without a tolerance. N is a whole number from 1 to 100. The solved value is rounded once, with halves away from zero and no trailing zeros or point. Every other entry is printed as you typed it, and so is one that rounds back to the value that you typed.

The repair is chosen first, and then rounded and rechecked. So 1/2 becomes 0.5 and is still exact, but 1/3 needs a tolerance, and enough places to meet it. If rounding loses the order, no table is printed:

    $ sed 's,1/3 ,? ,' tables/rk4.txt | rkcheck repair - --places 4
    No repair can be offered.
    A repair of b[2] was found, but rounding it to 4 places loses the order.
    Try a tolerance, or leave out --places.

More places are suggested too, if they could help. If rounding spoils some of several choices, their entries are named and the rest are listed. You have to choose even if just one is left, since the mistake could be in any of them.

### Speed
Each order has about three times as many conditions as the last. Checking a dense table takes about a second at order 14, and about 12 seconds and 1 GB at order 16.

Solving for many rounded entries at once is slow:
- A row of a dense table takes about a second at order 12, and 12 seconds at order 14. With `--places 100` it takes two or three times as long.
- If the typo isn't among the marked entries, they're all fitted again for each entry that could be the typo. With 46 suspect weights at order 10, a typo that spoils its row's sum takes about 10 seconds. A late digit in a dense table of order 12 with a suspect row takes 20.
- **It can take minutes if a large table with many marks only just misses its order,** by less than a million times T, and no row's sum shows where. Then every entry gets a full fit, which takes two and a half minutes for those 46 stages. Remove the marks that you can, or loosen T.
