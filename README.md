# defectmap
Traces a recurring flaw on molded parts to one mold cavity, one material batch or every part. It reads inspectors' packed grids, undoes the way each part was turned or mirrored, joins touching marks into flaws, and prints combined maps.

## Try it
Build it with `stet release -o out/defectmap`, which needs a C compiler, and ship the whole of out/. The demo makes up 240 inspections, and needs Python.

    python3 demo/sheet.py | out/defectmap pack - -o out/demo.dm
    out/defectmap report out/demo.dm --min-sample 30

The report starts with a verdict on each flaw:

    1. weld line at column 3, rows 4-6: follows every part, whatever its cavity or batch
       139 flaws on 139 of 240 parts (57.9%)
    2. short shot at columns 9-10, row 1: follows cavity 3
       43 flaws on 43 of 240 parts (17.9%)
       cavity 3: 41 of 60 parts (68.3%); the rest: 2 of 180 parts (1.1%)
    3. splay in no one spot: follows batch B2

Then each flaw has maps for all the parts, each cavity and each batch. A digit is tenths of the map's parts, `+` is under a tenth and `#` is all. These are the top rows of the short shot's:

    cavity 1               cavity 2               cavity 3               cavity 4
    0/60 0.0%              0/60 0.0%              41/60 68.3%            2/60 3.3%
    . . . . . . . . . .    . . . . . . . . . .    . . . . . . . . 4 6    . . . . . . . . + +
    . . . . . . . . . .    . . . . . . . . . .    . . . . . . . . . 1    . . . . . . . . . +

## What a verdict can't tell
Maps can't tell a cavity that broke during a batch from one that only that batch upsets. The report points at the cavity, since the same material ran clean beside it, and adds a line such as:

       batch B2 isn't blamed: too little evidence outside cavity 3

A cavity or batch stands out with at least twice the others' rate, or a rate at least 25 percentage points above theirs, by more than chance explains. A smaller difference, such as 18% beside 10%, can still read as "every part". The rates above its maps show the difference.

## Commands
| Command | What it does |
|-|-|
| `report MAPS... --min-sample N [--all]` | Says what each recurring flaw follows, and draws its maps. With more than 8 cavities or batches, those with the lowest rates share a map, unless you give `--all` |
| `show MAPS... [--upright]` | Prints packed maps as a sheet, with the new reader that replaces the one in C |
| `verify MAPS...` | Reads each map with both readers, and stops at the first cell on which they differ |
| `pack SHEET -o FILE` | Packs a sheet with the C module, and replaces FILE |

`-` reads standard input. The exit code is 1 if the input is wrong or the readers differ, and 2 for a wrong option or a file that can't be read or written. c/defect_map.h gives the packed format.

A sheet has a heading for each part, and then its grid as it was held, up to 255 by 255. Include the clean parts.

    # This part was mirrored left to right, and then turned clockwise.
    part P-001 cavity 3 batch B17 mirrored turned 90
    ..SS
    K...

`.` is a clean cell. The flaws are S short shot, F flash, K sink mark, B burn, W weld line, L flow mark, Y splay, V void, P black speck, R scratch, C crack and O other.

## What's proved
- However a part was held, undoing that gives back exactly its upright marks, and its flaws are made from those. That the whole report is the same after packing, and that turns go clockwise, are only tested.
- Touching marks of one kind are in one flaw, and no mark is lost or counted twice. That other marks stay in separate flaws is only tested.
- Each part that's accepted is counted once. A flaw's overall rate, and its rate in each cavity and batch, is out of all their parts, clean ones included. Which parts have that flaw, and printing the rates, are only tested.
- No cavity or batch is blamed unless it has at least the minimum sample of parts, and had the flaw on two or more. Matching names to cavities and batches, and refusing a repeated part, are only tested.
- A batch isn't blamed for a flaw that it has in just one cavity, if that cavity was found to stand out from the others in that batch. Whether a cavity stands out, and counting its flaws in the batch, are only tested.

## What's only tested
- The C module, which runs in a sandbox, and the new reader. They're compared on generated maps, and on every change of one byte in a sample.
- Finding the spots and working out the chances, against plain models.
- What stands out, which batches are withheld from blame, and that a flaw never follows every part while a cavity or batch stands out. Verdicts on generated surveys are compared with a plain model's.
- That the right cause is blamed, on examples and on simulated surveys in which one cavity runs most of a bad batch. A verdict is statistical, so it can be a false alarm. NOTES.md has its rules.
- Reading sheets, and drawing maps.

A report on a million parts of 24 by 16 cells took about a second and 230 MB.
