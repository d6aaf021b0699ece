# Reviews
The ticket "Five answers that mislead me" has since mended bugs 1 to 3, and settled the questions below.

## 2027-01-09, second review, of commit 1fde161
The code is as it was for the first review, below, whose bugs are still open. This one adds a bug, shows that the first review's bug 2 is wider than it says, and has three gaps for the owner to decide. The minimum sample is 30 throughout.

### Bug 3. A large flaw whose size varies is taken for stray marks
Four cavities made 60 parts each. Cavity 3 has a short shot on 12 parts. It always starts at the left end, and reaches across 3 to 8 of the 10 columns. Each cavity also has a stray mark on 15 other parts, which makes one to a cell.

    python3 - <<'END' | tmp/main pack - -o tmp/short.dm
    for n in range(240):
        cavity, i = n % 4 + 1, n // 4
        rows = [["."] * 10 for _ in range(6)]
        if cavity == 3 and i < 12:
            reach = 3 + i // 2
            for row in rows: row[:reach] = "S" * reach
        elif n >= 180: rows[n % 6][n // 6 - 30] = "S"
        print(f"part P{n} cavity {cavity} batch B{i % 2 + 1}", *map("".join, rows), sep="\n")
    END
    tmp/main report tmp/short.dm -n 30

**Right answer:** `short shot at columns 1-6, rows 1-6: follows cavity 3`, with 21 of 60 parts beside 27 of 180. Each cell of columns 1-3 has 13 marks, where strays give 1, so NOTES.md makes that a spot. README.md also says that a flaw over a quarter of the grid that stays in one place "isn't taken for stray marks unless it covers every cell". The program gives this answer if all 12 are the same size (`reach = 6`).

**What it did:** it has one finding, with no spot, and names no cavity.

    1. short shot in no one spot: follows every part, whatever its cavity or batch

The place is lost even with no strays. Twelve short shots that reach 3, 3, 4, 4, 5, 5, 6, 6, 7, 7, 8 and 9 columns, with every other part clean, read as `in no one spot: follows cavity 3`, though all of them cover the same 18 cells.

### Bug 2 again. It also hides a cavity's flaw on a round part, which fills 78% of its grid
A quarter of 20,000 parts have a stray speck anywhere on the disc. Cavity 3 also has a speck at column 6, row 6, on 2% of its parts.

    python3 - <<'END' | tmp/main pack - -o tmp/round.dm
    import random
    pick = random.Random(1).random
    disc = [(x, y) for x in range(12) for y in range(12) if (x - 5.5) ** 2 + (y - 5.5) ** 2 <= 36]
    for n in range(20000):
        rows = [["."] * 12 for _ in range(12)]
        if pick() < 0.25:
            x, y = disc[int(pick() * len(disc))]
            rows[y][x] = "P"
        if n % 4 == 2 and pick() < 0.02: rows[5][5] = "P"
        print(f"part P{n} cavity {n % 4 + 1} batch B{n // 10000 + 1}", *map("".join, rows), sep="\n")
    END
    tmp/main report tmp/round.dm -n 30

**Right answer:** `black speck at column 6, row 6: follows cavity 3`, with 103 of 5,000 parts beside 37 of 15,000. The program gives this answer if the 32 corner cells, which have no marks, are ignored.

**What it did:** it names no cavity, here or with any of the seeds 2 to 10. Three of those add small spots where there are only strays, such as `black speck at column 1, row 8`.

    1. black speck at columns 1-12, rows 1-12: follows every part, whatever its cavity or batch
    2. black speck in no one spot: follows every part, whatever its cavity or batch

A ring and an L, which each fill two thirds of the grid, lost such a flaw in 11 and 10 of 12 surveys of 8,000 parts. So a fix has to cover more than parts that fill under half.

### For the owner to decide
Each of these follows NOTES.md's rules, so none is counted as a bug. The grid is 10 by 6, and the strays are spread evenly.

1. **Should a long "before" file be able to hide a flaw that the repair caused?** Spots are found in both files together. Before, 3,000 of 10,000 parts have a stray speck. In a trial of 240 parts after, the only marks are at column 4, row 3, on 20 of cavity 3's 60 parts. `report` on the trial gives that spot, and `follows cavity 3`. But `compare` has just `black speck in no one spot: better`, with no line worse, and only its after line says "follows cavity 3". With 1,000 parts before, at the same rate, it adds `black speck at column 4, row 3: worse`.
2. **Should a cavity's own spot be lost because the mold has many cavities?** Spots are found in all the cavities together. Each made 100 parts, 30 of them with a stray speck, and cavity 3 has 15 more at one cell. With 4 cavities, that spot `follows cavity 3`. With 32, the only finding is `in no one spot: follows every part`, though that cell is marked on 16 of cavity 3's 100 parts and on 15 of the other 3,100.
3. **Should a second bad cavity be named when a worse one is blamed?** At one spot, cavity 3 has flash on 100 of 100 parts, cavity 4 on 50 of 100, and cavities 1 and 2 on none. The verdict is `follows cavity 3`, and only the maps show cavity 4, since "the others" that it's compared with include cavity 3. Once cavity 3 is clean, the same parts of cavity 4 are blamed.

### What else was tried, with no bug found
- `report` on 1,347 random surveys of up to 11 cavities and 10 batches, some of which never ran together. Each verdict agreed with a model written from NOTES.md. All 12,827 maps agreed with plain counts, including shared and cropped ones, and with `--all`.
- `pack`, `verify`, `show` and a piped `report` on 500,000 maps, each in 2 s or less, and 200,000 thin rings on a grid of 128 by 128.
- `pack` interrupted and killed over a saved file, which stayed whole, though the kill left a hidden temporary file. `pack` to standard output, to a folder, to a missing folder and over a private file, and with standard input closed.
- The program run through a link on the PATH, and without its C module, which it reports.

## 2027-01-09, of commit 48f0d38
Two bugs, both in where spots are found, and one gap for the owner to decide. The minimum sample is 30 throughout.

### Bug 1. A cavity's flaw loses its spot when a few marks lie between it and a commoner flaw
Four cavities each made 50 parts from each of two batches. All 400 have flash at column 1, row 1, such as a gate's scar, and on 16 it reaches column 2. Cavity 3 has its own flash at column 3, row 1, on 20 of its 100 parts, and no other cavity has any there. 30% of each cavity's parts have a stray flash in rows 3-6.

    python3 - <<'END' | tmp/main pack - -o tmp/scar.dm
    strays = 0
    for n in range(400):
        cavity, batch, i = n // 100 + 1, n // 50 % 2 + 1, n % 50
        rows = [["."] * 10 for _ in range(6)]
        rows[0][0] = "F"
        if i >= 48: rows[0][1] = "F"
        if cavity == 3 and i < 10: rows[0][2] = "F"
        if 10 <= i < 25:
            rows[2 + strays // 10 % 4][strays % 10] = "F"
            strays += 1
        print(f"part P{n} cavity {cavity} batch B{batch}", *map("".join, rows), sep="\n")
    END
    tmp/main report tmp/scar.dm -n 30

**Right answer:** `flash at column 3, row 1: follows cavity 3`, with 20 of 100 parts beside 0 of 300. That cell is a peak, and far more than strays explain, so NOTES.md makes it a spot. README.md's limit on neighboring places doesn't apply, since the cell between has 16 marks, and a quarter of the scar's height is 100. The program gives this answer if just 8 scars reach column 2 (`i >= 49`).

**What it did:** it names no cavity, and counts cavity 3's 20 flaws among the strays.

    1. flash at column 1, row 1: follows every part, whatever its cavity or batch
    2. flash in no one spot: follows every part, whatever its cavity or batch

It shows in two more ways:
- `compare` calls a repair better while it makes a cavity worse. Take those parts without cavity 3's flash as before, and with it but without the strays as after. Column 3, row 1 goes from 0 to 20 of cavity 3's 100 parts, and should be `worse`, as it is when no scar reaches column 2. The output has `flash in no one spot: better`, and no line is worse.
- A large peak is lost too. With 90, 20 and 60 marks in three cells of a row and no other marks, the 60 flaws, all on one cell, read as "in no one spot".

src/spots.tests expects `[100, 10, 20]` to give one spot, but neither README.md nor NOTES.md has such a rule.

### Bug 2. On a part that fills under half of its grid, strays become one spot and hide a cavity's flaw
The part is a frame, two cells wide, on a grid of 20 by 20. A quarter of 8,000 parts have one stray speck, spread evenly at 14 to each of the frame's cells. Cavity 3 has 40 more specks, all at column 11, row 1.

    python3 - <<'END' | tmp/main pack - -o tmp/frame.dm
    frame = [(x, y) for x in range(20) for y in range(20) if min(x, y, 19 - x, 19 - y) < 2]
    strays = 0
    for n in range(8000):
        cavity, batch, i = n // 2000 + 1, n // 1000 % 2 + 1, n % 1000
        rows = [["."] * 20 for _ in range(20)]
        if i < 252:
            x, y = frame[strays % 144]
            rows[y][x] = "P"
            strays += 1
        elif cavity == 3 and i < 272: rows[0][10] = "P"
        print(f"part P{n} cavity {cavity} batch B{batch}", *map("".join, rows), sep="\n")
    END
    tmp/main report tmp/frame.dm -n 30

**Right answer:** `black speck at column 11, row 1: follows cavity 3`, with 43 of 2,000 parts beside 11 of 6,000, and the other specks "in no one spot". By NOTES.md, a spot has only cells that are more than stray marks explain, and the other 143 cells have nothing but strays. The program gives this answer with `--ignore 3-18,3-18`, which leaves out only the hole, where there's no mark. Nothing tells a user to do that.

**What it did:** it has one finding, and names no cavity.

    1. black speck at columns 1-20, rows 1-20: follows every part, whatever its cavity or batch

### For the owner to decide
**Should a flaw be `better` when a cavity goes bad within a set-apart batch, but lacks the minimum sample there?** It is today, and README.md says so. But your rule is that a flaw is never better while a cavity is worse, even within such a batch. The same shortage in any other line makes the flaw `undecided`. Each of these is headed `better`, no line is worse, and only the after line's "follows cavity 4" shows the trouble:
- The ticket's own line, with a minimum sample of 30. Eight cavities each made 40 clean parts from B1, and 12 parts from B2. In B2, cavity 4 goes from 0 of 12 to 12 of 12, and the other seven from 12 of 12 to none. With `-n 12` it's `mixed`.
- Cavity 4 goes from 0 of 25 to 25 of 25 in each of two set-apart batches, so it has 50 such parts on each side.
- Cavity 4 didn't run B2 before, and has the flaw on all 200 of its B2 parts after. The other three go from 90 of 180 to none there. The whole file's rate rises from 21.4% to 32.3%, cavity 4's line reads "0 of 60 parts (0.0%) to 0 of 60 parts (0.0%)", and B2's reads "better, 90 of 180 parts (50.0%) to 200 of 380 parts (52.6%)". A new cavity that runs only B2 passes in the same way.

These limits can mislead too. They're as README.md says, and you've already accepted them:
- A cavity's larger form of a common flaw reads as "every part", and so does 18% beside 10%.
- A survey of one cavity blames the batch in which the flaw began.
- A change of material that neither verdict blames reads as a repair.
- A file that's cut between two maps reads as a shorter one.
- A cavity named ③ is counted with cavity 3.

### What else was tried, with no bug found
- 1,500 random pairs of files, with parts held every way and up to two ignored areas. Wiping the areas clean and holding the parts anew changed no summary. For the 988 flaws that were checked against a model written from NOTES.md, the result and each line's change agreed.
- 27 odd, huge or malformed areas, the largest minimum sample, and 20 odd names through `show | pack`.
- Each cut of a file of two maps, and a flipped bit in each byte, through `report`, `show` and `verify`.
- The same file twice, standard input twice, links to the sheet and to the output, a full disk, a file that's packed anew while it's read, and sheets with a byte order mark or CR LF.
- Up to 500,000 parts, 200,000 batches, 100,000 cavities and full grids of 255 by 255. The slowest took 8 s, for 840 spots on 300,000 parts.
