# defectmap
When the same flaw keeps turning up on molded parts, defectmap tells you whether it follows one mold cavity, one material batch or every part. After a repair, it tells you whether each flaw got better or worse.

Inspectors tap each part's flaws onto a grid, holding the part any way up. The program turns those grids upright, joins touching marks into flaws, and compares the rates of the cavities and batches.

## Trace a flaw
Run these from the top of the project. They build the program, make up 240 inspections, pack them into a file and report on it. You need Stet, a C compiler and Python.

    stet release -o out/defectmap
    python3 demo/sheet.py | out/defectmap pack - -o out/demo.dm
    out/defectmap report out/demo.dm --min-sample 30

No cavity or batch is blamed on fewer parts than the minimum sample, which is 30 here. The report starts with a verdict on each flaw:

    240 parts (71 clean) from 4 cavities and 3 batches. Minimum sample: 30.

    1. weld line at column 3, rows 4-6: follows every part, whatever its cavity or batch
       139 flaws on 139 of 240 parts (57.9%)
    2. short shot at columns 9-10, row 1: follows cavity 3
       43 flaws on 43 of 240 parts (17.9%)
       cavity 3: 41 of 60 parts (68.3%); the rest: 2 of 180 parts (1.1%)
    3. splay in no one spot: follows batch B2
       38 flaws on 38 of 240 parts (15.8%)
       batch B2: 35 of 80 parts (43.8%); the rest: 3 of 160 parts (1.9%)
    4. scratch in no one spot: no clear pattern
       4 flaws on 4 of 240 parts (1.7%)

So cavity 3 needs mending, and batch B2 needs a look. Then each flaw has maps for all the parts, each cavity and each batch. A digit is tenths of the map's parts, `+` is under a tenth and `#` is all. These are the top rows of the short shot's:

    cavity 1               cavity 2               cavity 3               cavity 4
    0/60 0.0%              0/60 0.0%              41/60 68.3%            2/60 3.3%
    . . . . . . . . . .    . . . . . . . . . .    . . . . . . . . 4 6    . . . . . . . . + +
    . . . . . . . . . .    . . . . . . . . . .    . . . . . . . . . 1    . . . . . . . . . +

To use the program on another machine, copy the whole of out/.

## Write a sheet
A sheet is your inspections as text. Each part has a heading, and then its grid as it was held, up to 255 by 255 cells. Include the clean parts, since they count in every rate.

    # The first part was mirrored left to right, and then turned clockwise.
    part P-001 cavity 3 batch B17 mirrored turned 90
    ..SS
    K...

    part P-002 cavity 1 batch B17
    ..
    ..
    ..
    ..

A part can be turned by 90, 180 or 270 degrees. `.` is a clean cell. The flaws are S short shot, F flash, K sink mark, B burn, W weld line, L flow mark, Y splay, V void, P black speck, R scratch, C crack and O other.

## Commands
| Command | What it does |
|-|-|
| `pack SHEET -o FILE` | It packs a sheet with the C module, and replaces FILE. |
| `report MAPS... --min-sample N` | It says what each recurring flaw follows, and draws its maps. With more than 8 cavities or batches, those with the lowest rates share a map, unless you add `--all`. |
| `compare BEFORE AFTER --min-sample N` | It says whether each recurring flaw is better or worse, and draws its maps before and after. |
| `show MAPS...` | It prints packed maps as a sheet, as they were held or, with `--upright`, all the same way up. |
| `verify MAPS...` | It reads each map with both the new reader and the C reader that it replaces, and stops at the first cell on which they differ. |

A file named `-` is standard input. The exit code is 1 if the input is wrong or the readers differ, and 2 for a wrong option or a file that can't be read or written.

## Read a report
A *spot* is a place where one kind of flaw recurs more than scattered marks, or *strays*, would explain. Its columns and rows count from 1, at the top left of the upright part. Flaws that reach no spot are judged together, as "in no one spot".

A cavity or batch *stands out* if it has at least twice the others' rate, or a rate at least 25 percentage points above theirs, by more than chance explains. There are four kinds of verdict:

- **Follows a cavity or batch** blames it. It stands out, and there are enough parts to say so.
- **Follows every part** means that the flaw is widespread and nothing stands out. The rate needn't be 100%.
- **Undecided** means that there are too few parts, or that a cavity can't be told from a batch. The verdict says which.
- **No clear pattern** means that nothing is blamed, but the flaw isn't spread evenly either.

More lines may name a suspect that isn't blamed, or a cavity that *flares*, which means that it stands out within one batch. [NOTES.md](NOTES.md) has the exact rules.

## Check a repair
Suppose that cavity 3 has been mended. This makes up 240 new parts, and compares them with the old ones:

    python3 demo/sheet.py --repaired | out/defectmap pack - -o out/repaired.dm
    out/defectmap compare out/demo.dm out/repaired.dm --min-sample 30

The other flaws show no clear change, and the short shot reads:

    3. short shot at columns 9-10, row 1: better
       before: 43 of 240 parts (17.9%), follows cavity 3
       after: 1 of 240 parts (0.4%)
       all cavities: better
       cavity 1: no clear change, 0 of 60 parts (0.0%) to 0 of 60 parts (0.0%)
       cavity 2: no clear change, 0 of 60 parts (0.0%) to 0 of 60 parts (0.0%)
       cavity 3: better, 41 of 60 parts (68.3%) to 1 of 60 parts (1.7%)
       cavity 4: no clear change, 2 of 60 parts (3.3%) to 0 of 60 parts (0.0%)

Each cavity is compared with itself. A batch that either file's verdict blames is *set apart*: it gets a line of its own, and its parts are left out of the cavities' lines.

A flaw is `worse` if a line is worse, and `mixed` if another is better too. Otherwise it's `better` if a line is, unless too few parts leave it `undecided`. That happens when a bad cavity was blocked off or a bad batch ran out, or when a cavity is *doubtful*, having gone bad on a few parts of a set-apart batch.

## Ignore an area
To leave out a place where marks don't matter, such as a gate's scar, give `report` or `compare` its columns and rows. Each is a number or a range. This leaves out the demo's weld line:

    out/defectmap report out/demo.dm --min-sample 30 --ignore 3,4-6

You can repeat `--ignore`, and areas may overlap. Every kind of mark in them is left out, so a part with no other marks is clean. Rows and columns keep their numbers, and maps draw an ignored cell as `.`.

## Limits

### Files and names
- The packed format is our own, in c/defect_map.h. Files from another tablet program need converting.
- One report or comparison covers one design of part. It refuses maps whose upright sizes differ, and a part's name that appears twice.
- The way a part was held is saved with its map. Marks alone can't say which way up it was, so a wrongly recorded turn isn't noticed.
- A file doesn't say how many maps it has, so one that's cut exactly between two maps reads as a shorter file. Nor does a sheet say where it ends, so if a pipe's writer is killed, `pack` may save just the maps that came.
- Full-width and half-width forms of a name are the same name, and so are the other forms that Unicode's NFKC merges, such as ③ and 3. Upper and lower case differ.
- A packed name may have a full-width space, but in a sheet that separates words. So `pack` can't read back what `show` prints for a tablet's batch 樹脂　A.

### Spots
- Neighboring places join into one spot if the cells between them reach a quarter of its height. So a cavity's own flaw beside a common one of the same kind, or its larger form of that flaw, can read as "every part". The cavity's map shows it.
- With a deeper dip they're two spots, as with 400, 16 and 20 marks along a row, and the cell between is in neither. With no dip, as in 100, 24, 23 and 22, the rest is the spot's fading edge. So is a bump with under twice the marks of a wide shelf around it.
- A flaw that covers a quarter of the grid or more, and stays in one place, isn't taken for strays unless it covers every cell. If its size varies, that takes five or more parts that share a quarter of the grid, and more than strays explain. Three or more smaller flaws that cover over half of the grid between them can read as "in no one spot".
- Five or more large strays that fall on the same quarter of the grid by luck get a spot.
- Spots are found in all the cavities together. So with many cavities, their strays can drown one cavity's spot, which can then read as "every part".

### A part that doesn't fill its grid
Maps don't say where a frame, a ring, an L shape or a disc ends, so the program goes by the strays. If one kind's lone marks lie about evenly along a chain of cells that spans over half of the grid's width and height, it takes those cells for the part. A flaw that's tapped within two cells of one place isn't taken for the part.

So a real flaw that's tapped as lone marks all around a rim, or all over so wide an area, reads as "in no one spot". So can two wide flaws that touch, on a small grid. And strays can still make spots, or hide one, in these cases:
- The part spans half of a side or less, lies mostly within 5 by 5 cells, or is in separate pieces on the grid.
- Its strays are all larger than one cell.
- They leave gaps in the chain, as a few to a cell do on a part that's one cell thick.

Then use `--ignore` on the holes and margins. Do that too whenever a spot has the shape of the part.

### Verdicts
- A verdict is statistical, so it can be a false alarm.
- A small difference, such as 18% beside 10%, can read as "every part". The rates above the maps show it.
- Maps can't tell a cavity that broke during a batch from one that only that batch upsets. The report points at the cavity if the same material ran clean beside it, and is undecided if there's too little of that, as when the cavity ran the batch alone. Either way, a line says that the batch isn't blamed.
- A survey of one cavity has no other to ask, so there a batch can be blamed for a cavity that broke just then.
- A cavity is compared with all the others, bad ones included. So a much worse cavity can leave a milder one unnamed, as with 100% and 50% beside two clean ones. The maps show it.
- A chance of exactly 1% may round to either side of the bar, since it's worked out in floating point. 2 of 2 beside 0 of 23, among three pairs of cavity and batch, is such a tie, and doesn't flare.

### Comparisons
- A change of material that neither file's verdict blames can't be told from a repair.
- Spots are found in both files together. So the strays in a long before file can drown a spot that one cavity has after, and that flaw can read as "in no one spot: better". Run `report` on the after file too.
- The before file's marks can also fill the dip between two places. A cavity's new flaw beside a common one then reads as its fading edge, and can pass as "in no one spot: better". `report` on the after file shows it.

## What's proved
Stet's prover checks these rules for every input, from a map's bytes to the verdicts. The proofs cover calls that finish, and don't rule out a crash. They rest on three jobs that are only tested: finding the spots, working out the chance that luck did it, and printing the answers. So if a cavity's own flaw gets no spot, it's judged with others of its kind, and can read as "every part" or `better`.

### Reading and counting
- The new reader accepts just the maps that c/defect_map.h allows, with a right checksum, and gives exactly their names, orientation and marks. A checksum can't catch every possible damage.
- `report` and `compare` count each map that they read once, and judge nothing if one is refused. Counting a part fails just if its name is repeated or its shape differs.
- However a part was held, undoing that gives back exactly its upright marks.
- Marks are in one flaw just when they're of one kind and a chain of touching marks of that kind joins them, even through an ignored area. In joining them, no mark is lost, added or counted twice.
- No flaw or spot includes an ignored cell, and no mark outside the areas is lost. Ignoring an area never adds to a part's flaws.
- Each part counts under its own cavity and batch, and two ASCII names are the same only if they're spelled the same.
- Each flaw counts at just the spots of its kind that it covers a cell of, or else as "in no one spot".
- A report's rates are out of all the parts, clean ones included. That holds overall, in each cavity, in each batch and in each cavity within a batch.

### The verdicts of `report`
- The cavities and batches that are blamed are just those that NOTES.md's rules blame. The bars of twice the rate and 25 points are compared exactly.
- Nothing is blamed unless it had the flaw on two or more parts, and both it and those it's compared with have the minimum sample.
- A cavity isn't blamed unless it did worse than the other cavities in some batch, nor a batch unless it did worse than the other batches in some cavity. With two or more cavities, a batch is never blamed for a flaw that it has in only one.
- A cavity that has the flaw on two or more parts, and stands out in the batches that it shared, is always blamed or listed as a suspect. The same goes for a batch.
- A flaw never follows every part while a cavity or batch stands out, high or low, or while a cavity flares. Every flare is found, and nothing else is taken for one.

### The results of `compare`
- Each rate on a cavity's or a batch's line is out of all that line's parts, clean ones included. The set-apart batches are just those that either file's verdict blames.
- Neither file's verdict blames a cavity or batch that lacks the minimum sample in that file.
- Every cavity has a line, which is better, worse or has too few parts just when NOTES.md's rules say so. A cavity has a `worse` line within a set-apart batch just when those rules make it worse there.
- No line is better unless some cavity's own rate fell, nor worse unless one rose. That the lines of all cavities and of a set-apart batch are given the right rate for each cavity is only tested.
- A flaw is never called better while the line of a cavity, a batch or a cavity within a batch is worse, or while a cavity is doubtful. Nor is it while a cavity that had it on two or more parts before lacks the minimum sample after.

## What's only tested
- **The C module** runs in a sandbox. It's compared with the new reader on generated maps, on damaged ones and on names that are nearly UTF-8, and a script checks on samples that it stays inside its buffers.
- **Files and options** are tested by running the commands. That covers reading sheets, getting from one map to the next, refusing empty inputs and bad areas, and which non-ASCII names are the same. It also covers that `pack` saves all of `show`'s input or changes nothing.
- **Turning and mirroring** are tested to go clockwise and left to right. On generated parts, the whole report and the whole comparison are the same however the parts were held.
- **Spots and chances** are compared with plain models. The level of strays is tested on flaws of every size and on frames, rings, L shapes and discs, and so is the rule that small strays get no spot unless the grid's plain level would give them one. Ignoring a grid's edges is compared with cutting them off, and ignoring an area with wiping it clean where that cuts no flaw.
- **The rest of a verdict** is compared with a plain model's. That covers which verdict is given when nothing is blamed, why a suspect isn't blamed, and which flares get a line. Simulated surveys check that the right cause is blamed.
- **The rest of a comparison** is checked against a plain model and on examples. That covers taking the files in the right order, each file's verdict, the lines of all cavities and of set-apart batches, which doubtful cavities get a line, and which result a flaw gets beyond the rule above.
- **Wording and maps** are tested on examples, and their rates are compared with plain counts on generated surveys.

A report or a comparison on a million parts of 24 by 16 cells takes about a second and 230 MB.

## Change the program
[AGENTS.md](AGENTS.md) says where things are. Run `stet prove --thorough` and `stet test --thorough --scripts` before you land a change.
