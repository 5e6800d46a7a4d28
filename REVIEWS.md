# Reviews

## 2027-01-08, at 2ac80a5
Two bugs: a slow repair, and a slip in padding. I found no wrong order, no repair that fails its orders, no changed trusted entry and no panic.

### What I tried
- About 20,000 drawn repairs on 21 explicit, implicit and embedded tables, exact and rounded, with blanks, marks, typos, `--tolerance` and `--places`. Each printed table, its exit code and its list of changes were compared with a separate checker in Python.
- About 8,000 more draws on rounded tables, among them Prince-Dormand 8(7) and Tsitouras 5, with whole rows and columns unknown, and T from 1 to 100 times the table's error.
- Large tables with many suspects, two typos or too high an order, for time.
- CR LF, tabs, a byte-order mark, odd spaces, huge orders, the edges of each option, two tables in one file, a file cut at every byte, a link, and `repair` piped into itself.

### Bugs
**1. With a tolerance, marking the weights as suspect turns a one-second repair into seven minutes, if the typo is elsewhere.** The input is the 46-stage table of order 10 from test/large.py, rounded to 30 places, with one typo in `a`. In test/:

    python3 -B -c "from large import *; print(rounded(write(10, *extrapolation(10), {(45, 0): '0.05'})), end='')" > typo.txt
    sed '$s/[0-9]\b/&?/g' typo.txt > marked.txt
    rkcheck repair typo.txt --tolerance 1e-24
    rkcheck repair marked.txt --tolerance 1e-24

- The right answer to both is `a[46,1] was 0.05, and becomes 0.1`, in seconds. The first takes 0.9 s. The same marks and typo in the exact table, with no tolerance, take 11 s.
- The second gives that answer after **424 s** in a release build, and prints nothing until then. The same case takes 142 s at order 9, and 25 to 39 s at order 8, where blank weights are as slow as suspect ones.
- A user who suspects the wrong row gets here. README.md's figures for a row of rounded entries are 5 s at order 12, and 45 s at order 14.

**2. Replacing an entry that has a typographic minus moves the rest of its line two columns right.** This only affects the layout.

    order 3
    0   |
    1/2 | 1/2
    1   | −1/2?  2
        | 1/6    2/3  1/6

- `repair` should print line 4 as `1   | -1     2`, as it does if the minus is a plain `-`. NOTES.md says that a shorter entry "is padded so that the next column stays where it was".
- It prints `1   | -1       2`.

### For the owner to decide
README.md or NOTES.md names each of these gaps, so I don't count them as bugs. Each could hurt a user.
1. **Rounding can hide the warning that other repairs exist.** Round tables/fehlberg-8.txt to 8 places, blank the first row of weights, and repair with `--tolerance 1e-7` or `1e-6`, which is the range that README.md advises. b[1] becomes 0.1533 and b[12] -0.1045, where Fehlberg has 0.0488 and 0. The order is met, and there's no warning. The exact table does warn, of b[12]. README.md calls this rare, and I saw it only on this table, but at three different roundings. Should it warn?
2. **A tight T can blame entries that are right.** Take Dormand-Prince with only its weights of order 5, rounded to 12 places. It passes `check --tolerance 1e-12`. Blank a[6,2], and `repair` with that T lists five choices, each of which also changes a correct unmarked entry, though the value that was blanked would do. With a typo there in place of the blank, it says that "the order can't be restored by changing one entry", which is false. 1e-11 fills the blank. Should another value be tried, or should these messages suggest a looser T?
3. **`check` exits with 0 for any table that has no `order` line.** RK4 with that line commented out and b[1] as 1/7 reaches order 0, and a script sees success. Should that be another code?
4. **A blank or suspect entry can absorb a typo elsewhere, with no warning.** The lines `order 2`, `0 |`, `? | ?` and `| 0.56 ?` are Heun's method with 0.56 for 0.5. `repair` gives c[2] = 25/22 and exit code 0. About 1 in 150 of the 20,000 drawn repairs ended like this. Should a repair say when no condition was left over to test it?
5. **Without a tolerance, `check` and `repair` go on past the claimed order.** A 15-stage table of order 16 that claims `order 4` takes 11 s and 0.9 GB, and each further order has about three times as many conditions. Should there be a way to stop at the claim?
