# Reviews

## 2027-01-09, of commit 48f0d38
Two bugs, both in where spots are found, and one gap for the owner to decide. The minimum sample is 30 throughout.

### Bug 1. A cavity's flaw loses its spot when a few marks lie between it and a commoner flaw
Four cavities each made 50 parts from each of two batches. All 400 have flash at column 1, row 1, such as a gate's scar, and on 16 it reaches column 2. Cavity 3 has its own flash at column 3, row 1, on 20 of its 100 parts, and no other cavity has any there. 30% of each cavity's parts have a stray flash in rows 3-6.

    python3 - <<'END' | tmp/main pack - -o tmp/scar.dm
    strays = 0
    for n in range(400):
        cavity, batch, i = n // 100 + 1, n // 50 % 2 + 1, n % 50
        rows = [["."] * 10 for _ in range(6)]
        rows[0][0] = "F"
        if i >= 48: rows[0][1] = "F"
        if cavity == 3 and i < 10: rows[0][2] = "F"
        if 10 <= i < 25:
            rows[2 + strays // 10 % 4][strays % 10] = "F"
            strays += 1
        print(f"part P{n} cavity {cavity} batch B{batch}", *map("".join, rows), sep="\n")
    END
    tmp/main report tmp/scar.dm -n 30

**Right answer:** `flash at column 3, row 1: follows cavity 3`, with 20 of 100 parts beside 0 of 300. That cell is a peak, and far more than strays explain, so NOTES.md makes it a spot. README.md's limit on neighboring places doesn't apply, since the cell between has 16 marks, and a quarter of the scar's height is 100. The program gives this answer if just 8 scars reach column 2 (`i >= 49`).

**What it did:** it names no cavity, and counts cavity 3's 20 flaws among the strays.

    1. flash at column 1, row 1: follows every part, whatever its cavity or batch
    2. flash in no one spot: follows every part, whatever its cavity or batch

It shows in two more ways:
- `compare` calls a repair better while it makes a cavity worse. Take those parts without cavity 3's flash as before, and with it but without the strays as after. Column 3, row 1 goes from 0 to 20 of cavity 3's 100 parts, and should be `worse`, as it is when no scar reaches column 2. The output has `flash in no one spot: better`, and no line is worse.
- A large peak is lost too. With 90, 20 and 60 marks in three cells of a row and no other marks, the 60 flaws, all on one cell, read as "in no one spot".

src/spots.tests expects `[100, 10, 20]` to give one spot, but neither README.md nor NOTES.md has such a rule.

### Bug 2. On a part that fills under half of its grid, strays become one spot and hide a cavity's flaw
The part is a frame, two cells wide, on a grid of 20 by 20. A quarter of 8,000 parts have one stray speck, spread evenly at 14 to each of the frame's cells. Cavity 3 has 40 more specks, all at column 11, row 1.

    python3 - <<'END' | tmp/main pack - -o tmp/frame.dm
    frame = [(x, y) for x in range(20) for y in range(20) if min(x, y, 19 - x, 19 - y) < 2]
    strays = 0
    for n in range(8000):
        cavity, batch, i = n // 2000 + 1, n // 1000 % 2 + 1, n % 1000
        rows = [["."] * 20 for _ in range(20)]
        if i < 252:
            x, y = frame[strays % 144]
            rows[y][x] = "P"
            strays += 1
        elif cavity == 3 and i < 272: rows[0][10] = "P"
        print(f"part P{n} cavity {cavity} batch B{batch}", *map("".join, rows), sep="\n")
    END
    tmp/main report tmp/frame.dm -n 30

**Right answer:** `black speck at column 11, row 1: follows cavity 3`, with 43 of 2,000 parts beside 11 of 6,000, and the other specks "in no one spot". By NOTES.md, a spot has only cells that are more than stray marks explain, and the other 143 cells have nothing but strays. The program gives this answer with `--ignore 3-18,3-18`, which leaves out only the hole, where there's no mark. Nothing tells a user to do that.

**What it did:** it has one finding, and names no cavity.

    1. black speck at columns 1-20, rows 1-20: follows every part, whatever its cavity or batch

### For the owner to decide
**Should a flaw be `better` when a cavity goes bad within a set-apart batch, but lacks the minimum sample there?** It is today, and README.md says so. But your rule is that a flaw is never better while a cavity is worse, even within such a batch. The same shortage in any other line makes the flaw `undecided`. Each of these is headed `better`, no line is worse, and only the after line's "follows cavity 4" shows the trouble:
- The ticket's own line, with a minimum sample of 30. Eight cavities each made 40 clean parts from B1, and 12 parts from B2. In B2, cavity 4 goes from 0 of 12 to 12 of 12, and the other seven from 12 of 12 to none. With `-n 12` it's `mixed`.
- Cavity 4 goes from 0 of 25 to 25 of 25 in each of two set-apart batches, so it has 50 such parts on each side.
- Cavity 4 didn't run B2 before, and has the flaw on all 200 of its B2 parts after. The other three go from 90 of 180 to none there. The whole file's rate rises from 21.4% to 32.3%, cavity 4's line reads "0 of 60 parts (0.0%) to 0 of 60 parts (0.0%)", and B2's reads "better, 90 of 180 parts (50.0%) to 200 of 380 parts (52.6%)". A new cavity that runs only B2 passes in the same way.

These limits can mislead too. They're as README.md says, and you've already accepted them:
- A cavity's larger form of a common flaw reads as "every part", and so does 18% beside 10%.
- A survey of one cavity blames the batch in which the flaw began.
- A change of material that neither verdict blames reads as a repair.
- A file that's cut between two maps reads as a shorter one.
- A cavity named ③ is counted with cavity 3.

### What else was tried, with no bug found
- 1,500 random pairs of files, with parts held every way and up to two ignored areas. Wiping the areas clean and holding the parts anew changed no summary. For the 988 flaws that were checked against a model written from NOTES.md, the result and each line's change agreed.
- 27 odd, huge or malformed areas, the largest minimum sample, and 20 odd names through `show | pack`.
- Each cut of a file of two maps, and a flipped bit in each byte, through `report`, `show` and `verify`.
- The same file twice, standard input twice, links to the sheet and to the output, a full disk, a file that's packed anew while it's read, and sheets with a byte order mark or CR LF.
- Up to 500,000 parts, 200,000 batches, 100,000 cavities and full grids of 255 by 255. The slowest took 8 s, for 840 spots on 300,000 parts.
