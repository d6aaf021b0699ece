# defectmap
Traces a recurring flaw on molded parts to one mold cavity, one material batch or every part. It reads inspectors' packed grids, undoes the way each part was turned or mirrored, joins touching marks into flaws, and prints combined maps. After a repair, it says whether each flaw is better or worse.

## Try it
Build it with `stet release -o out/defectmap`, which needs a C compiler, and ship the whole of out/. The demo makes up 240 inspections, and needs Python.

    python3 demo/sheet.py | out/defectmap pack - -o out/demo.dm
    out/defectmap report out/demo.dm --min-sample 30

The report starts with a verdict on each flaw:

    1. weld line at column 3, rows 4-6: follows every part, whatever its cavity or batch
       139 flaws on 139 of 240 parts (57.9%)
    2. short shot at columns 9-10, row 1: follows cavity 3
       43 flaws on 43 of 240 parts (17.9%)
       cavity 3: 41 of 60 parts (68.3%); the rest: 2 of 180 parts (1.1%)
    3. splay in no one spot: follows batch B2

Then each flaw has maps for all the parts, each cavity and each batch. A digit is tenths of the map's parts, `+` is under a tenth and `#` is all. These are the top rows of the short shot's:

    cavity 1               cavity 2               cavity 3               cavity 4
    0/60 0.0%              0/60 0.0%              41/60 68.3%            2/60 3.3%
    . . . . . . . . . .    . . . . . . . . . .    . . . . . . . . 4 6    . . . . . . . . + +
    . . . . . . . . . .    . . . . . . . . . .    . . . . . . . . . 1    . . . . . . . . . +

## Check a repair
Mend cavity 3, and compare 240 new parts with the old ones:

    python3 demo/sheet.py --repaired | out/defectmap pack - -o out/repaired.dm
    out/defectmap compare out/demo.dm out/repaired.dm --min-sample 30

The other flaws show no clear change, and the short shot reads:

    3. short shot at columns 9-10, row 1: better
       before: 43 of 240 parts (17.9%), follows cavity 3
       after: 1 of 240 parts (0.4%)
       all cavities: better
       cavity 1: no clear change, 0 of 60 parts (0.0%) to 0 of 60 parts (0.0%)
       cavity 2: no clear change, 0 of 60 parts (0.0%) to 0 of 60 parts (0.0%)
       cavity 3: better, 41 of 60 parts (68.3%) to 1 of 60 parts (1.7%)
       cavity 4: no clear change, 2 of 60 parts (3.3%) to 0 of 60 parts (0.0%)

Pairs of maps follow, for all the parts and for each cavity or batch that's better or worse:

    cavity 3 before        cavity 3 after
    41/60 68.3%            1/60 1.7%
    . . . . . . . . 4 6    . . . . . . . . . +
    . . . . . . . . . 1    . . . . . . . . . .

Each cavity is set against itself. A batch that either file's verdict blames is *set apart*: it gets a line of its own, and its parts are left out of the cavities' lines. A cavity that's worse within such a batch gets a line and a pair of maps too:

       cavity 4 in batch B2: worse, 0 of 12 parts (0.0%) to 12 of 12 parts (100.0%)

That takes the minimum sample of its parts from that batch, both before and after. With fewer, it's *doubtful* if it has the flaw on two or more parts there after, and had no parts there before or now has at least twice its earlier rate or 25 points more. Chance plays no part. A flaw that would be better is then undecided, and only in that event does the cavity get a line, with no maps:

       cavity 5 in batch B2: too few parts, no parts to 20 of 20 parts (100.0%)

A flaw's result is the first of these that fits:

| Result | When |
|-|-|
| `mixed` | One line is better and another worse |
| `worse` | Any line is worse |
| `undecided` | A line with too few parts has the flaw on two or more, as when the bad batch ran out. Or a cavity had it on two or more parts and lacks the minimum sample after, as when it was blocked off. Or it would be better, but a cavity is doubtful |
| `better` | Any line is better |
| `no clear change` | Otherwise |

A change of material that neither file's verdict blames can't be told from a repair.

## Ignore an area
To leave out a place where marks don't matter, such as a gate's scar, give `report` or `compare` its columns and rows. Each is a number or a range, counted from 1 on the upright part. This leaves out the demo's weld line:

    out/defectmap report out/demo.dm --min-sample 30 --ignore 3,4-6

Each area adds a line after the minimum sample's:

    Ignoring column 3, rows 4-6.

`--ignore` may be repeated, and areas may overlap. Every kind of mark in those cells is left out, and a part with no other marks is clean. A flaw that runs through an area stays one flaw, whose size, spots and maps come from its remaining marks. Spots are found as if the grid had only the remaining cells. Rows and columns keep their numbers, and maps draw an ignored cell as `.`.

A malformed area, a 0 or a backward range exits with 2. An area that reaches beyond the upright grid, or areas that leave no cell, exit with 1.

## A part that doesn't fill its grid
Maps don't say where the part ends, so it goes by the strays. If one kind's lone marks, which touch no others of that kind, lie about evenly along a chain of touching cells that spans over half of the grid's width and height, those cells are taken for the part. The blank cells then don't lower the level of strays. That covers frames, rings, L shapes and discs. A flaw that's tapped within two cells of one place isn't taken for the part.

The limit is that the rule can't see the part itself. A real flaw that's tapped as lone marks all around a rim, or all over so wide an area, reads as "in no one spot". So can two wide flaws that touch, on a small grid. And strays can still make spots, or hide one, in these cases:
- The part spans half of a side or less, lies mostly within 5 by 5 cells, or is in separate pieces on the grid.
- Its strays are all larger than one cell.
- They leave gaps in the chain, as a few to a cell do on a part that's one cell thick.

Then use `--ignore` on the holes and margins. Do that too whenever a spot has the shape of the part.

## What a verdict can't tell
Maps can't tell a cavity that broke during a batch from one that only that batch upsets. The report points at the cavity if the same material ran clean beside it, and is undecided if there's too little of that, as when the cavity ran the batch alone. Either way it adds a line such as:

       batch B2 isn't blamed: too little evidence outside cavity 3

A survey of one cavity has no other to ask, so there a batch can be blamed for a cavity that broke just then.

A cavity or batch stands out with at least twice the others' rate, or a rate at least 25 percentage points above theirs, by more than chance explains. A smaller difference, such as 18% beside 10%, can still read as "every part". The rates above its maps show the difference.

One that stands out on too few parts isn't blamed, but it's named even beside one that is:

       cavity 4 isn't blamed: too few parts to compare, 29 of 29 parts (100.0%)

A cavity *flares* if it has the flaw on two or more of one batch's parts, and stands out from the other cavities in that batch. That needs no minimum sample and blames nothing, but it turns "every part" into "no clear pattern". Unless the verdict or an "isn't blamed" line names the cavity, it adds a line:

       cavity 3 in batch B12: 20 of 20 parts (100.0%); the rest of that batch: 28 of 140 parts (20.0%)

## Commands
| Command | What it does |
|-|-|
| `report MAPS... --min-sample N [--all] [--ignore COLUMNS,ROWS]...` | Says what each recurring flaw follows, and draws its maps. With more than 8 cavities or batches, those with the lowest rates share a map, unless you give `--all` |
| `compare BEFORE AFTER --min-sample N [--ignore COLUMNS,ROWS]...` | Reads the two files as `report` would, says whether each recurring flaw is better or worse, and draws its maps before and after |
| `show MAPS... [--upright]` | Prints packed maps as a sheet, with the new reader that replaces the one in C |
| `verify MAPS...` | Reads each map with both readers, and stops at the first cell on which they differ |
| `pack SHEET -o FILE` | Packs a sheet with the C module, and replaces FILE |

`-` reads standard input. `report`, `compare`, `show` and `verify` refuse an empty input on reaching it, and name it. The exit code is 1 if the input is wrong or the readers differ, and 2 for a wrong option or a file that can't be read or written.

If `show` has printed a map and then stops on input that's refused or can't be read, its output ends with the line `incomplete`. `pack` refuses that line, so `show a.dm | pack - -o a.dm` leaves a damaged file alone.

A sheet has a heading for each part, and then its grid as it was held, up to 255 by 255. Include the clean parts.

    # This part was mirrored left to right, and then turned clockwise.
    part P-001 cavity 3 batch B17 mirrored turned 90
    ..SS
    K...

`.` is a clean cell. The flaws are S short shot, F flash, K sink mark, B burn, W weld line, L flow mark, Y splay, V void, P black speck, R scratch, C crack and O other.

## Limits
- The packed format is our own, in c/defect_map.h. Files from another tablet program need converting.
- A file doesn't say how many maps it has, so one that's cut exactly between two maps reads as a shorter file. Nor does a sheet say where it ends, so if a pipe's writer is killed, `pack` may save just the maps that came.
- Neighboring places join into one spot if the cells between them reach a quarter of its height. So a cavity's own flaw beside a common one of the same kind, or its larger form of that flaw, can read as "every part". The cavity's map shows it. With a deeper dip they're two spots, as with 400, 16 and 20 marks along a row, and the cell between is in neither. With no dip, as in 100, 24, 23 and 22, the rest is the spot's fading edge. So is a bump with under twice the marks of a wide shelf around it.
- A flaw that covers a quarter of the grid or more, and stays in one place, isn't taken for stray marks unless it covers every cell. If its size varies, it takes five or more parts that share a quarter of the grid, and more than strays explain. Three or more smaller ones that cover over half of the grid between them can read as "in no one spot".
- Spots are found in both files of a comparison together. So the strays in a long before file can drown a spot that one cavity has after, and that flaw can read as "in no one spot: better". Run `report` on the after file too.
- Spots are found in all the cavities together. So with many cavities, their strays can drown one cavity's spot, which can then read as "every part".
- A cavity is compared with all the others, bad ones included. So a much worse cavity can leave a milder one unnamed, as with 100% and 50% beside two clean ones. The maps show it.
- A chance of exactly 1% may round to either side of the bar, since it's worked out in floating point. 2 of 2 beside 0 of 23, among three pairs of cavity and batch, is such a tie, and doesn't flare.
- Full-width and half-width forms of a name are the same name, and so are the other forms that Unicode's NFKC merges, such as ③ and 3. Upper and lower case differ.
- A packed name may have a full-width space, but in a sheet that separates words. So `pack` can't read back what `show` prints for a tablet's batch 樹脂　A.

## What's proved
NOTES.md has the rules. The proofs follow a map from its bytes to the verdicts. They cover calls that finish, and don't rule out a crash.

The rules below rest on three jobs that are only tested:
- **Finding the spots.** A rule about a flaw holds for the marks as they were grouped. If a cavity's own flaw gets no spot of its own, it's judged with others of its kind, and can read as "every part" or `better`.
- **Working out the chance that luck did it.** Standing out, flaring, `better` and `worse` all depend on that.
- **Printing** the answers, putting their lines in order and drawing the maps.

### Reading and counting
- The new reader accepts just the maps that c/defect_map.h allows, with a right checksum, and gives exactly their names, orientation and marks. A checksum can't catch every possible damage.
- `report` counts each map that it reads once, and judges nothing if one is refused. Counting a part fails just if its name is repeated or its shape differs. That the command gets through a sound file, from one map to the next, is only tested.
- However a part was held, undoing that gives back exactly its upright marks. That turns go clockwise, that mirroring is left to right, and that the whole report is the same however parts were held are only tested.
- Marks are in one flaw just when they're of one kind and a chain of touching marks of that kind joins them, even through an ignored area. No mark is lost, added or counted twice.
- No flaw has a mark in an ignored area, no spot has an ignored cell, and no mark outside the areas is lost. Ignoring an area never adds to a part's flaws. Reading the areas from the command line, and refusing bad ones, are only tested.
- Each part counts under its own cavity and batch, and two ASCII names are the same only if they're spelled the same. Which other names are the same, such as full-width ones, is only tested.
- Each flaw counts at every spot of its kind that it covers a cell of, and at no other. If it covers none, it counts as "in no one spot".
- A report's rates are out of all the parts, clean ones included. That holds overall, in each cavity, in each batch and in each cavity within a batch.

### The verdicts of `report`
- The cavities and batches that are blamed are just those that NOTES.md's rules blame. The bars of twice the rate and 25 points are compared exactly.
- No cavity or batch is blamed unless it had the flaw on two or more parts, and both it and those it's compared with have the minimum sample.
- A cavity isn't blamed unless it did worse than the other cavities in some batch, nor a batch unless it did worse than the other batches in some cavity.
- With two or more cavities, a batch is never blamed for a flaw that it has in only one.
- A cavity that has the flaw on two or more parts, and stands out high in the batches that it shared, is never passed over. It's blamed, or listed as having too few parts. The same goes for a batch, which may also be withheld. Which reason is given for not blaming it is only tested.
- A flaw never follows every part while a cavity or batch stands out, high or low. That holds both overall and across the batches or cavities that it shared.
- A flaw never follows every part while a cavity flares in a batch. Every flare is found, and nothing else is taken for one. Which flares get a line is only tested.

### The results of `compare`
- Each rate is out of all its line's parts, clean ones included. A cavity's own line leaves out the set-apart batches, which are just those that either file's verdict blames.
- Neither file's verdict blames a cavity or batch unless it has the minimum sample in that file. The other rules for verdicts are only tested here, and so is taking the two files in the right order.
- Every cavity has a line, which is better, worse or has too few parts just when NOTES.md's rules say so of its rates. For the lines of all cavities and of a set-apart batch, that's only tested.
- No line is better unless some cavity's own rate fell, nor worse unless one rose. That the lines of all cavities and of a set-apart batch are given the right rate for each cavity is only tested.
- A cavity has a `worse` line within a set-apart batch just when those rules make it worse there. That takes the minimum sample of its parts from that batch, both before and after.
- A flaw is never called better while the line of a cavity, a batch or a cavity within a batch is worse.
- A flaw is never called better while a cavity is doubtful within a set-apart batch. Which doubtful cavities get a line, and that no other cavity holds a flaw back, are only tested.
- A flaw is never called better while a cavity that had it on two or more parts before lacks the minimum sample after.

src/layout.stet and src/standing_out.stet define a sound map and standing out for the proofs, apart from the code that they check.

## What's only tested
- The C module, which runs in a sandbox. It's compared with the new reader on generated maps, on every change of one byte in a sample, on maps with several kinds of damage, with and without a mended checksum, and on names that are nearly UTF-8. A script checks on samples that it stays inside its buffers. `verify` compares the two on your own files when you run it.
- Finding the spots and working out the chances, against plain models. The level of stray marks, which a spot has to exceed, is tested on examples, on drawn flaws of every size, fixed or varying, and on drawn frames, rings, L shapes and discs. So is the rule that small strays get no spot unless the whole grid's plain level would give them one.
- That spots are found as if the grid had only the cells that aren't ignored. On generated surveys, ignoring the grid's edges is compared with cutting them off, and a report with that of the same parts wiped clean in the areas, unless that would cut a flaw.
- Which verdict is given when nothing is blamed, and just which are listed as withheld or as having too few parts. Verdicts on generated surveys are compared with a plain model's.
- That the right cause is blamed, on examples and on simulated surveys in which one cavity runs most of a bad batch. A verdict is statistical, so it can be a false alarm.
- The rest of `compare`: each file's verdict, which batches get lines, and which result a flaw gets beyond the rule above. On generated pairs of files, these are compared with a plain model's, the maps with plain counts, and the whole output with that of the same parts held upright. Its refusals are compared with `report`'s.
- That `pack` saves all of `show`'s input or changes nothing, on drawn lists of sound, damaged and unreadable files.
- That an empty input is refused, by each command and in each place among others.
- Reading sheets, wording the report and drawing maps. On generated surveys, the rates above the maps are compared with plain counts, and the whole report with that of the same parts held upright.

A report or a comparison on a million parts of 24 by 16 cells took about a second and 230 MB.
