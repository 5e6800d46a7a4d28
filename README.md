# rkcheck

Proves the order of a Runge-Kutta coefficient table in exact fractions, and solves for a missing or mistyped entry. Explicit tables, implicit ones and embedded pairs all work.

Build it with `stet release -o out/rkcheck`, and put out/ on your PATH.

    rkcheck check FILE [-n N]   report the order reached and the first N failures (5 by default)
    rkcheck repair FILE         print the table with its blank or wrong entries solved for
    rkcheck conditions ORDER    list each rooted tree and its condition, up to an order

FILE may be `-`, for standard input. The exit code is 0 if the claimed order holds or was restored, 1 if not, and 2 for input that can't be used. `check` and `repair` take `--tolerance T` for [a rounded table](#rounded-tables), and then 3 means that the order is only met within T. `repair` takes `--places N` to write its new numbers as [decimals](#choosing-the-decimal-places). It never writes to a file.

## Writing a table
Write it as a paper prints it. tables/ has six published ones.

    # Comments start with a hash.
    order 4

    0   |
    1/2 | 1/2
    1/2 | 0     1/2
    1   | 0     0     ?
    ----+----------------------
        | 1/6!  1/8?  1/3  1/6!

Each stage has its time `c`, a bar and its row of `a`. The weights `b` have nothing before the bar. An embedded pair has two rows of weights, and an order for each, as in `order 5 4`. The rule is optional, and `check` doesn't need the `order` line.

| Entry | Meaning | May `repair` change it? |
|-|-|-|
| `?` | blank | yes |
| `1/8?` | suspect | yes |
| `1/3` | unmarked | one such entry, if the blank and suspect ones can't restore the order |
| `1/6!` | trusted | never |
| an unmarked `0` that keeps `a` explicit or diagonally implicit | counts as trusted, [as below](#zeros-that-are-written-out) | never |
| left off the end of a row of `a` | zero | never |

Numbers may be whole, fractions or decimals of any length. A decimal may have an exponent: `e`, `E`, `d` or `D`, an optional sign, and one to three digits, as in `5e-1` or `1.d0/3.d0`. A decimal means exactly what it says, so `0.3333` isn't `1/3`, and a table that was rounded needs a tolerance. Square roots can't be written.

## Checking
    $ rkcheck check tables/wicker-skamarock.txt
    Row sums: 3 of 3 hold

    Weights b
      order 1: 1 of 1 hold
      order 2: 1 of 1 hold
      order 3: 1 of 2 hold
        [t,t]  sum b_i c_i^2 should be 1/3, but is 1/4 (off by -8.3e-2)
      Order reached: 2. The claimed order 3 is NOT confirmed.

`[t,t]` is the tree: `t` is a lone node, and brackets join their contents to a new root. Order 2 and above also need each `c` to be the sum of its row.

Each order has about three times as many conditions as the last. A dense table of order 14 takes about a second, and one of order 16 about 12 seconds and 1 GB.

## Repairing
The table goes to standard output with its comments and layout, and what changed goes to standard error. Here two digits are swapped, and nothing is marked:

    $ sed s/64448/64484/ tables/dormand-prince.txt | rkcheck repair - > repaired.txt
    line 8: a[5,3] was 64484/6561, and becomes 64448/6561
    Rechecked: every condition up to order 5 and 4 now holds.

It uses the conditions that are linear in the unknown entries, and then those that the values it found have made linear. If entries are left that only multiply each other, it names them, and any unmarked entry that a `?` would get repaired. A repair restores the order, but needn't be the published table, so it tells you when the conditions left it a choice, or when the mistake could be in an entry that it couldn't solve for. Blank and suspect entries are solved for first, and if they can make up for a typo elsewhere, that typo goes unnoticed.

### Zeros that are written out
You can write `a` as a square, and an explicit table stays explicit. `repair` judges the shape of `a` as you typed it. An entry counts as zero if it's left off, or if its number is zero, whatever its spelling or mark. A blank doesn't count as zero.
- If every entry above the diagonal is zero, the unmarked ones among them count as trusted. So a diagonally implicit table stays that way too.
- If every entry on the diagonal is zero as well, the unmarked ones there count as trusted too.

You get the same changes, choices, warnings and exit code as if each of those zeros had a `!`, but they're printed as you typed them. Every other zero is an ordinary entry, and a suspect one, `0?`, may change wherever it is.

**If the mistake is one of those zeros, it's found only when you mark it,** as `0?`. Until then you get "No repair", or a repair of some other entry, and no warning names that zero.

## Rounded tables
With `--tolerance T`, a condition or row sum is *within* T if the size of its exact error is at most T. A claimed order is *met* if every condition up to it is within T, including the row sums from order 2. It's still *confirmed* only if they hold exactly.

    $ rkcheck check tables/imex-ars343.txt --tolerance 1e-8
    Row sums: 3 of 3 within 1e-8 (largest error 5.0e-10)

    Weights b
      order 1: 1 of 1 within 1e-8 (largest error 5.0e-10)
      order 2: 1 of 1 within 1e-8 (largest error 5.0e-10)
      order 3: 2 of 2 within 1e-8 (largest error 5.9e-10)
      The claimed order 3 is met within 1e-8, but NOT confirmed.

Each row of weights stops at its claimed order, or at the first order with a failing tree. The table needs an `order` line, and T has to be above 0 and below 1/p!, the smallest right side of the highest claimed order p. The exit code is 0 if every claimed order holds exactly, else 3 if all are met, else 1. For `repair`, 0 and 3 describe the printed table.

    $ sed s/0.28206/0.28260/ tables/imex-ars343.txt | rkcheck repair - --tolerance 1e-8 > repaired.txt
    line 6: a[2,1] was 0.2826067392, and becomes 0.2820667393
    Rechecked: order 3 is now met within 1e-8, but NOT confirmed.

A table that already meets its orders is printed unchanged. Otherwise `repair` fills the blanks, and prefers to change no suspect entry, then just one, then several, and last an unmarked entry. The rules above on marks, zeros, choices and warnings still apply.
- An entry that changes alone makes its row's sum exact, or its weights sum to 1. Several entries get any values that meet the orders.
- If an unmarked entry has to change, you're offered each one that a `?` on it would get repaired, however little it moves. One that couldn't be solved for is named in a warning. A typo about the size of T can give many choices.
- Values that give the orders exactly are written as fractions. Otherwise each is a plain decimal, rounded ten places past T's first nonzero digit, which is 18 places for 1e-8. `--places` overrides both.

A tolerance has limits:
- **A typo smaller than T may go unseen.**
- **A solved value carries the other entries' rounding,** so its last digits needn't be the published ones. Above, those are ...392. Solving for several entries can magnify that rounding.
- **An entry is only called unsettled if it could move by about 0.1.** When several entries are solved for, a warning names each that could move that far, with the others making up for it, while the errors change by no more than T. That goes by the conditions' slopes at the repair. It catches an entry that the exact table leaves free, but one that could move by 0.05 gets no warning, and a very loose T warns of entries that the exact table settles.
- **A T close to the table's own error can hide a repair, or blame a correct entry.** So a search that finds nothing says only "No repair was found", and if an unmarked entry moves by 100 T or less, you're told that this may be only rounding. A T that's far larger makes weak conditions look like rounding, which can hide one too. Ten to a hundred times the table's error works well.

Solving for many rounded entries at once stays slow:
- A row of a dense table takes about a second at order 12, and 12 seconds at order 14. With `--places 100` it takes two or three times as long.
- If the typo isn't among the marked entries, they're all fitted again for each entry that could be the typo. With 46 suspect weights at order 10, a typo that spoils its row's sum takes about 10 seconds, and a late digit in a dense table of order 12 with a suspect row takes 20.
- **It can take minutes if a large table with many marks only just misses its order,** by less than a million times T, and no row's sum shows where. Then every entry gets a full fit, which takes two and a half minutes for those 46 stages. Remove the marks that you can, or loosen T.

## Choosing the decimal places
With `repair --places N`, each number that changes is written as a plain decimal. It's rounded once from the solved value to N places, with halves away from zero and no trailing zeros or point. N is a whole number from 1 to 100, and it works with or without a tolerance.

    $ sed '$s/|.*/| ? ? ?/' tables/imex-ars343.txt | rkcheck repair - --tolerance 1e-8 --places 10 > repaired.txt
    line 9: b[1] was blank, and becomes 1.2084966483
    line 9: b[2] was blank, and becomes -0.6443631697
    line 9: b[3] was blank, and becomes 0.4358665214
    Rechecked: order 3 is now met within 1e-8, but NOT confirmed.

Changes and choices give the old number as you typed it, and the new one as it's written. Every other entry is printed as you typed it, fractions too, and so is one that rounds back to the value that you typed.

**The table is rechecked after rounding,** and the exit code describes the rounded table. So 1/2 becomes 0.5 and is still exact, but 1/3 needs a tolerance, and enough places to meet it. If rounding loses the order, no table is printed and the exit code is 1:

    $ sed 's,1/3 ,? ,' tables/rk4.txt | rkcheck repair - --places 4
    No repair can be offered.
    A repair of b[2] was found, but rounding it to 4 places loses the order.
    Try a tolerance, or leave out --places.

It suggests more places too, if they could help. If rounding spoils some of several choices, their entries are named and the rest are listed. You still have to choose, even if just one is left, since the mistake could be in any of them.

## What's proved
These hold for every table that the command accepts, whenever it finishes. They're about the results that it works out, and the table that `repair` prints. **Turning those results into reports and messages is only tested.** That includes the order and the verdict that a report shows, and the numbers in a list of changes or choices.

Checking:
- **The table that's checked is the one that you typed.** Each number, mark and claimed order is read into its own place, and nothing is rounded or added. A row that's too long is refused, as is the wrong number of weights or orders. An entry with a `!` is either trusted or refused.
- **The order reached is exact.** Every condition up to it holds, for every rooted tree, and the next order doesn't hold.
- **`check` chooses exit code 0 exactly when every claimed order holds exactly,** with or without a tolerance. A table with no `order` line claims nothing, so it gets 0 whatever its order.
- **An order is met exactly when every condition up to it is within the T that you typed.** `check` chooses exit code 0 or 3 exactly when all the claimed orders are met. Each error that it measures is the true one, and each row, and each tree of an order that it measures, counts once.
- **The failures are real, and none is missed.** Without a tolerance, the checker finds each stage whose time isn't its row's sum, from the top down, and each failing tree of the lowest order that has one. Each is found once, with its true sum.
- **Each rooted tree is generated exactly once,** so the total for each order is the number of rooted trees of that size. Two trees count as the same if they differ only in the sequence of their branches.
- **An equation's right side is the number that's checked against,** and a fraction's text means exactly that fraction.

Repairing, where the last three also hold for each of several choices:
- **`repair` chooses exit code 0 only if the repaired table has its claimed orders exactly,** whatever the tolerance or the places.
- **A repair never changes a trusted entry,** a zero that was left off, or the claimed order. An entry that you typed with a `!` is printed in the same place of the table, with the same value and its `!`.
- **An explicit table stays explicit,** unless a zero that you marked as suspect changes. And if every entry above the diagonal is zero, none of the unmarked ones there changes. A blank isn't a zero, so a table with a `?` on the diagonal doesn't count as explicit, and one with a `?` above it gets neither promise.
- **A repair changes one unmarked entry at most.** It records each entry that it changes, once, and no other.

The proofs rest on definitions, which are there to be read. src/theory.stet and src/trees.stet say what "has order p" and "meets order p" mean, src/notation.stet what a word means, src/layout.stet which word is which entry, and src/soundness.stet what a repair may do. They take the claims of Stet's own libraries as given, including its big integers.

## What's checked on every run
It's proved that neither of these checks can be skipped. What's said above of the printed table relies on the second.
- A repair is rechecked against all the conditions by the proved checker, for every row of weights. With a tolerance or `--places`, that's done after rounding, for each listed choice too, and it decides whether the repair is exact or only met.
- The repaired text is read back by the proved reader, and has to give the table that was rechecked. If it didn't, the command would stop and print no table.

## What's only tested
- That a well-formed table is accepted. It's proved only of each entry by itself.
- The text of an equation's left side, and of its tree. Every equation up to order 12 is read back and compared with its tree, as are some much larger ones. Every one up to order 10 is worked out as it's printed, on one table, and compared with the checker's sum.
- Reports and messages: their wording, that they show the results that were worked out, the subtraction in "N of M hold", the names and line numbers of entries, "off by", and that fractions are in lowest terms. Some reports are compared with what the listed equations give by hand.
- With a tolerance: which T is refused, where a report stops, and picking its counts, failures and largest errors from the proved errors. Also which repair is preferred, the values that it gets and how they're rounded, which entries are called unsettled, and when a looser tolerance is suggested.
- With `--places`: which N is refused, that the repair is chosen before rounding, and how its numbers are rounded and spelled. Also that a new number has the same digits in the list of changes as in the table.
- The command line, passing the chosen exit code on, and the exit codes that aren't named above.
- That the zeros which count as trusted give the same changes, choices and warnings as with a `!`.
- That a repair keeps your comments and layout, and the spelling of each entry that it doesn't change.
- That you're told of each entry that a `?` would get repaired. That's tried by marking every entry of drawn tables in turn.
- That a repair is found when there is one, so "No repair" isn't proved. Nor is it proved that an unmarked entry changes only when the blank and suspect ones wouldn't do, or that a repair is the only one or else comes with a warning.
