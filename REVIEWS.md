# Reviews

## 2027-01-08, at 2ac80a5
Two bugs: a slow repair, and a slip in padding. I found no wrong order, no repair that fails its orders, no changed trusted entry and no panic.

### What I tried
- About 20,000 drawn repairs on 21 explicit, implicit and embedded tables, exact and rounded, with blanks, marks, typos, `--tolerance` and `--places`. Each printed table, its exit code and its list of changes were compared with a separate checker in Python.
- About 8,000 more draws on rounded tables, among them Prince-Dormand 8(7) and Tsitouras 5, with whole rows and columns unknown, and T from 1 to 100 times the table's error.
- Large tables with many suspects, two typos or too high an order, for time.
- CR LF, tabs, a byte-order mark, odd spaces, huge orders, the edges of each option, two tables in one file, a file cut at every byte, a link, and `repair` piped into itself.

### Bugs
**1. With a tolerance, marking the weights as suspect turns a one-second repair into seven minutes, if the typo is elsewhere.** The input is the 46-stage table of order 10 from test/large.py, rounded to 30 places, with one typo in `a`. In test/:

    python3 -B -c "from large import *; print(rounded(write(10, *extrapolation(10), {(45, 0): '0.05'})), end='')" > typo.txt
    sed '$s/[0-9]\b/&?/g' typo.txt > marked.txt
    rkcheck repair typo.txt --tolerance 1e-24
    rkcheck repair marked.txt --tolerance 1e-24

- The right answer to both is `a[46,1] was 0.05, and becomes 0.1`, in seconds. The first takes 0.9 s. The same marks and typo in the exact table, with no tolerance, take 11 s.
- The second gives that answer after **424 s** in a release build, and prints nothing until then. The same case takes 142 s at order 9, and 25 to 39 s at order 8, where blank weights are as slow as suspect ones.
- A user who suspects the wrong row gets here. README.md's figures for a row of rounded entries are 5 s at order 12, and 45 s at order 14.

**2. Replacing an entry that has a typographic minus moves the rest of its line two columns right.** This only affects the layout.

    order 3
    0   |
    1/2 | 1/2
    1   | −1/2?  2
        | 1/6    2/3  1/6

- `repair` should print line 4 as `1   | -1     2`, as it does if the minus is a plain `-`. NOTES.md says that a shorter entry "is padded so that the next column stays where it was".
- It prints `1   | -1       2`.

### For the owner to decide
README.md or NOTES.md names each of these gaps, so I don't count them as bugs. Each could hurt a user.
1. **Rounding can hide the warning that other repairs exist.** Round tables/fehlberg-8.txt to 8 places, blank the first row of weights, and repair with `--tolerance 1e-7` or `1e-6`, which is the range that README.md advises. b[1] becomes 0.1533 and b[12] -0.1045, where Fehlberg has 0.0488 and 0. The order is met, and there's no warning. The exact table does warn, of b[12]. README.md calls this rare, and I saw it only on this table, but at three different roundings. Should it warn?
2. **A tight T can blame entries that are right.** Take Dormand-Prince with only its weights of order 5, rounded to 12 places. It passes `check --tolerance 1e-12`. Blank a[6,2], and `repair` with that T lists five choices, each of which also changes a correct unmarked entry, though the value that was blanked would do. With a typo there in place of the blank, it says that "the order can't be restored by changing one entry", which is false. 1e-11 fills the blank. Should another value be tried, or should these messages suggest a looser T?
3. **`check` exits with 0 for any table that has no `order` line.** RK4 with that line commented out and b[1] as 1/7 reaches order 0, and a script sees success. Should that be another code?
4. **A blank or suspect entry can absorb a typo elsewhere, with no warning.** The lines `order 2`, `0 |`, `? | ?` and `| 0.56 ?` are Heun's method with 0.56 for 0.5. `repair` gives c[2] = 25/22 and exit code 0. About 1 in 150 of the 20,000 drawn repairs ended like this. Should a repair say when no condition was left over to test it?
5. **Without a tolerance, `check` and `repair` go on past the claimed order.** A 15-stage table of order 16 that claims `order 4` takes 11 s and 0.9 GB, and each further order has about three times as many conditions. Should there be a way to stop at the claim?

## 2027-01-08, at 0c28893
Three more bugs: a typo about the size of T that's missed or blamed on a correct entry, a slow repair of a small table, and another slip in padding. I found no wrong order or report, no repair that fails its orders, and no panic. The code hasn't changed since the review above, so its bugs are still open.

### What I tried
That review asked whether a printed repair is sound. I mostly asked whether the known answer is found, and whether the messages are true.
- About 33,000 repairs of some 30 known tables, with blanks, marks and a planted typo, and T from 10 to 100 times the table's error. Among them were Gauss, Radau, Lobatto, Cash-Karp, Verner and SSP methods. No unmarked entry was blamed without the real typo being named too. The one "No repair:" was for a typo that made a zero above the diagonal, as README.md describes.
- 20,000 more, to see that a repaired table comes back unchanged, that marking a listed choice gets that choice, that an entry said to be kept is kept, and that `--places 45` changes no outcome. One of these met bug 1, so I drew 10,000 with blanks and a typo of 0.5 to 9 times T.
- 20,000 sets of blanks in an exact table and its rounded copy, 6,000 with a T far too loose, and 60,000 tiny degenerate tables.
- The counts, failures, "off by" and verdicts of about 4,000 `check` reports, and the trees and right sides of `conditions 13`, against a separate checker in Python.
- For time, typos in the last digits, a wholly blank `a`, and tables of up to 100 stages. One typo in 100 stages takes 10 s if the table is exact, and up to 43 s if it's rounded.

### Bugs
**1. If a table has a blank, a typo about the size of T is blamed on a correct entry with no warning, or gets a false "No repair".** A digit that's off by one in T's own place is enough. This is the 2-stage Radau IIA method to ten places, with -0.0833333343 for -0.0833333333:

    order 3
    0.3333333333 | 0.4166666667 -0.0833333343
    1 | 0.75 0.25
    | 0.75 ?

- `repair --tolerance 1e-9` should offer a[1,2], since changing it alone and filling the blank meets the order, as marking it with `?` shows. NOTES.md says that if several single entries could each be the mistake, all are listed, and its rule 9 asks for a warning if one couldn't be solved for.
- It changes the correct b[1] from 0.75 to 0.7499999989500000015, keeps the typo, gives no warning, and exits with 3.

Here c[1] is blank, and a[2,2] has ...5315 for ...5215:

    sed 's/0.2820667392  0.4358665215/0.2820667392  0.4358665315/; 5s/^[0-9.]*/?/' tables/imex-ars343.txt | rkcheck repair - --tolerance 1e-8

- It should offer a[2,2], as it does without the blank, or with the larger typo ...5415.
- It says "No repair: ... no single mistake was found in the unmarked ones", and exits with 1.

About 100 of the 10,000 draws went one of these ways, or listed only choices that change a correct entry. All had a typo of T or T/2. README.md says that a typo smaller than T may go unseen, but in both examples it's seen: `check` fails the table with its blank filled in as published. T is at least ten times the error of the table without its typo, as advised. The numbers move only by a few T, but the user is pointed at the wrong entry or at none.

**2. With a typo in a late digit, four marks on correct entries turn a 3 s repair of a 7-stage table into over two minutes.** The table has order 8 and 30 places, and its error is 2e-30, so T is in the range that README.md advises. Row 4 is blank, and the 28th place of a[6,6] is wrong. In test/:

    python3 -B -c "from large import *; print(rounded(write(8, *collocation(7), {(3, j): '?' for j in range(7)})), end='')" | sed '7s/640212e/640312e/' > late.txt
    sed '2s/0 0$/0? 0/; 4s/211640e-30/&?/; 6s/$/?/; 9s/142857143e-30/&?/2' late.txt > marked.txt
    rkcheck repair late.txt --tolerance 1e-28
    rkcheck repair marked.txt --tolerance 1e-28

- The right answer to both is eight choices, one for c[6] and one for each entry of row 6, in seconds. The first takes 2.6 s.
- The second lists those eight entries after **131 s** in a release build, and prints nothing until then. With the same marks and the typo in the 6th place, it takes 0.8 s.
- It needs no blanks. `collocation(11)` with row 4 suspect and the 27th place of a[6,6] wrong takes 88 s, and 7 s if it's the 3rd place.
- It may share a cause with the earlier review's bug 1, but that took a large table. A cure should be tried on both.

**3. A shorter stage time isn't padded if it touches the bar.** This only affects the layout.

    order 3
    0   |
    1/22| 1/2
    1   | -1   2
        | 1/6  2/3  1/6

- `repair` should print line 3 as `1/2 | 1/2`. NOTES.md says that a shorter entry "is padded so that the next column stays where it was".
- It prints `1/2| 1/2`, so the bar and the row move left. An entry that's followed by a tab isn't padded either, though that may be wanted.

### For the owner to decide
README.md names both gaps, so I don't count them as bugs.
1. **A lost diagonal entry can turn an implicit method into an explicit one, with no warning.** The lines `order 2`, `0 | 0 0`, `1 | 1/2 0` and `| 1/2 1/2` are the trapezoidal rule with 0 for its last 1/2. `repair` makes a[2,1] 1 and exits with 0. That's Heun's method, which is unstable on the stiff problems that the rule is chosen for. Leaving the entry off does the same. Should a repair warn when changing such a zero would have restored the order too?
2. **Rounding hides the warning on a small table too, and there the exit code is 0.** This adds to item 1 of the review above. Take Bogacki-Shampine as `order 3`, `0 |`, `0.5 | 0.5`, `0.75 | 0 0.75`, `1 | ? 0.33333333 ?` and `| ? ? 0.44444444 ?`. With `--tolerance 1e-7`, a[4,1] becomes about -0.444 and a[4,3] about 1.111, where 2/9 and 4/9 are published. It says that every condition now holds, and gives no warning. With 1/3 and 4/9 for the decimals and no tolerance, it warns of a[4,3].
