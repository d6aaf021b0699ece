Before: 320 parts (143 clean) from 4 cavities and 4 batches.
After: 160 parts (70 clean) from 4 cavities and 2 batches.
Minimum sample: 40.

1. weld line at column 4, row 1: worse
   before: 128 of 320 parts (40.0%), follows every part, whatever its cavity or batch
   after: 88 of 160 parts (55.0%), follows cavity 4 and cavity 1
   all cavities: worse
   cavity 1: worse, 32 of 80 parts (40.0%) to 36 of 40 parts (90.0%)
   cavity 2: no clear change, 32 of 80 parts (40.0%) to 16 of 40 parts (40.0%)
   cavity 3: too few parts, 32 of 80 parts (40.0%) to no parts
   cavity 4: worse, 32 of 80 parts (40.0%) to 36 of 40 parts (90.0%)
   cavity 5: too few parts, no parts to 0 of 40 parts (0.0%)
2. black speck at column 7, row 1: undecided
   before: 56 of 320 parts (17.5%), follows batch B2
   after: 30 of 160 parts (18.8%), follows batch B8
   all cavities: no clear change
   cavity 1: too few parts, 0 of 60 parts (0.0%) to 0 of 20 parts (0.0%)
   cavity 2: too few parts, 0 of 60 parts (0.0%) to 0 of 20 parts (0.0%)
   cavity 3: too few parts, 0 of 60 parts (0.0%) to no parts
   cavity 4: too few parts, 0 of 60 parts (0.0%) to 0 of 20 parts (0.0%)
   cavity 5: too few parts, no parts to 0 of 20 parts (0.0%)
   batch B2: too few parts, 56 of 80 parts (70.0%) to no parts
   batch B8: too few parts, no parts to 30 of 80 parts (37.5%)
3. flow mark at column 5, row 1: undecided
   before: 64 of 320 parts (20.0%), follows every part, whatever its cavity or batch
   after: 0 of 160 parts (0.0%)
   all cavities: better
   cavity 1: better, 16 of 80 parts (20.0%) to 0 of 40 parts (0.0%)
   cavity 2: better, 16 of 80 parts (20.0%) to 0 of 40 parts (0.0%)
   cavity 3: too few parts, 16 of 80 parts (20.0%) to no parts
   cavity 4: better, 16 of 80 parts (20.0%) to 0 of 40 parts (0.0%)
   cavity 5: too few parts, no parts to 0 of 40 parts (0.0%)
4. flash at column 1, row 1: undecided
   before: 48 of 320 parts (15.0%), follows cavity 3
   after: 0 of 160 parts (0.0%)
   all cavities: no clear change
   cavity 1: no clear change, 0 of 80 parts (0.0%) to 0 of 40 parts (0.0%)
   cavity 2: no clear change, 0 of 80 parts (0.0%) to 0 of 40 parts (0.0%)
   cavity 3: too few parts, 48 of 80 parts (60.0%) to no parts
   cavity 4: no clear change, 0 of 80 parts (0.0%) to 0 of 40 parts (0.0%)
   cavity 5: too few parts, no parts to 0 of 40 parts (0.0%)
5. splay at column 6, row 1: undecided
   before: 44 of 320 parts (13.8%), follows batch B1
   after: 0 of 160 parts (0.0%)
   all cavities: no clear change
   cavity 1: no clear change, 0 of 60 parts (0.0%) to 0 of 40 parts (0.0%)
   cavity 2: no clear change, 0 of 60 parts (0.0%) to 0 of 40 parts (0.0%)
   cavity 3: too few parts, 0 of 60 parts (0.0%) to no parts
   cavity 4: no clear change, 0 of 60 parts (0.0%) to 0 of 40 parts (0.0%)
   cavity 5: too few parts, no parts to 0 of 40 parts (0.0%)
   batch B1: too few parts, 44 of 80 parts (55.0%) to no parts
6. sink mark at column 3, row 1: better
   before: 40 of 320 parts (12.5%), follows cavity 2
   after: 0 of 160 parts (0.0%)
   all cavities: better
   cavity 1: no clear change, 0 of 80 parts (0.0%) to 0 of 40 parts (0.0%)
   cavity 2: better, 40 of 80 parts (50.0%) to 0 of 40 parts (0.0%)
   cavity 3: too few parts, 0 of 80 parts (0.0%) to no parts
   cavity 4: no clear change, 0 of 80 parts (0.0%) to 0 of 40 parts (0.0%)
   cavity 5: too few parts, no parts to 0 of 40 parts (0.0%)
Strays that don't recur: crack.

The maps are upright. Each cell shows the share of the map's parts that have the flaw there:
. none   + under 10%   1-9 at least that many tenths   # all

== 1. weld line at column 4, row 1: worse
Showing columns 1-8, row 1.

all parts before    all parts after
128/320 40.0%       88/160 55.0%
. . . 4 . . . .     . . . 5 . . . .

cavity 1 before    cavity 1 after
32/80 40.0%        36/40 90.0%
. . . 4 . . . .    . . . 9 . . . .

cavity 4 before    cavity 4 after
32/80 40.0%        36/40 90.0%
. . . 4 . . . .    . . . 9 . . . .

== 2. black speck at column 7, row 1: undecided
Showing columns 1-8, row 1.

all parts before    all parts after
56/320 17.5%        30/160 18.8%
. . . . . . 1 .     . . . . . . 1 .

== 3. flow mark at column 5, row 1: undecided
Showing columns 1-8, row 1.

all parts before    all parts after
64/320 20.0%        0/160 0.0%
. . . . 2 . . .     . . . . . . . .

cavity 1 before    cavity 1 after
16/80 20.0%        0/40 0.0%
. . . . 2 . . .    . . . . . . . .

cavity 2 before    cavity 2 after
16/80 20.0%        0/40 0.0%
. . . . 2 . . .    . . . . . . . .

cavity 4 before    cavity 4 after
16/80 20.0%        0/40 0.0%
. . . . 2 . . .    . . . . . . . .

== 4. flash at column 1, row 1: undecided
Showing columns 1-8, row 1.

all parts before    all parts after
48/320 15.0%        0/160 0.0%
1 . . . . . . .     . . . . . . . .

== 5. splay at column 6, row 1: undecided
Showing columns 1-8, row 1.

all parts before    all parts after
44/320 13.8%        0/160 0.0%
. . . . . 1 . .     . . . . . . . .

== 6. sink mark at column 3, row 1: better
Showing columns 1-8, row 1.

all parts before    all parts after
40/320 12.5%        0/160 0.0%
. . 1 . . . . .     . . . . . . . .

cavity 2 before    cavity 2 after
40/80 50.0%        0/40 0.0%
. . 5 . . . . .    . . . . . . . .
