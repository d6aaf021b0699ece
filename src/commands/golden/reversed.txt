Before: 240 parts (141 clean) from 4 cavities and 3 batches.
After: 320 parts (143 clean) from 4 cavities and 4 batches.
Minimum sample: 61.

1. weld line at column 4, row 1: undecided
   before: 84 of 240 parts (35.0%), follows every part, whatever its cavity or batch
   after: 128 of 320 parts (40.0%), follows every part, whatever its cavity or batch
   all cavities: no clear change
   cavity 1: too few parts, 21 of 60 parts (35.0%) to 32 of 80 parts (40.0%)
   cavity 2: too few parts, 21 of 60 parts (35.0%) to 32 of 80 parts (40.0%)
   cavity 3: too few parts, 21 of 60 parts (35.0%) to 32 of 80 parts (40.0%)
   cavity 4: too few parts, 21 of 60 parts (35.0%) to 32 of 80 parts (40.0%)
2. flow mark at column 5, row 1: worse
   before: 12 of 240 parts (5.0%), follows every part, whatever its cavity or batch
   after: 64 of 320 parts (20.0%), follows every part, whatever its cavity or batch
   all cavities: worse
   cavity 1: too few parts, 3 of 60 parts (5.0%) to 16 of 80 parts (20.0%)
   cavity 2: too few parts, 3 of 60 parts (5.0%) to 16 of 80 parts (20.0%)
   cavity 3: too few parts, 3 of 60 parts (5.0%) to 16 of 80 parts (20.0%)
   cavity 4: too few parts, 3 of 60 parts (5.0%) to 16 of 80 parts (20.0%)
3. sink mark at column 3, row 1: undecided
   before: 30 of 240 parts (12.5%), undecided, too few parts to compare cavity 4 with the rest
   after: 40 of 320 parts (12.5%), follows cavity 2
   all cavities: no clear change
   cavity 1: too few parts, 0 of 60 parts (0.0%) to 0 of 80 parts (0.0%)
   cavity 2: too few parts, 0 of 60 parts (0.0%) to 40 of 80 parts (50.0%)
   cavity 3: too few parts, 0 of 60 parts (0.0%) to 0 of 80 parts (0.0%)
   cavity 4: too few parts, 30 of 60 parts (50.0%) to 0 of 80 parts (0.0%)
4. black speck at column 7, row 1: worse
   before: 0 of 240 parts (0.0%)
   after: 56 of 320 parts (17.5%), follows batch B2
   all cavities: no clear change
   cavity 1: too few parts, 0 of 40 parts (0.0%) to 0 of 60 parts (0.0%)
   cavity 2: too few parts, 0 of 40 parts (0.0%) to 0 of 60 parts (0.0%)
   cavity 3: too few parts, 0 of 40 parts (0.0%) to 0 of 60 parts (0.0%)
   cavity 4: too few parts, 0 of 40 parts (0.0%) to 0 of 60 parts (0.0%)
   batch B2: worse, 0 of 80 parts (0.0%) to 56 of 80 parts (70.0%)
5. flash at column 1, row 1: worse
   before: 0 of 240 parts (0.0%)
   after: 48 of 320 parts (15.0%), follows cavity 3
   all cavities: worse
   cavity 1: too few parts, 0 of 60 parts (0.0%) to 0 of 80 parts (0.0%)
   cavity 2: too few parts, 0 of 60 parts (0.0%) to 0 of 80 parts (0.0%)
   cavity 3: too few parts, 0 of 60 parts (0.0%) to 48 of 80 parts (60.0%)
   cavity 4: too few parts, 0 of 60 parts (0.0%) to 0 of 80 parts (0.0%)
6. splay at column 6, row 1: undecided
   before: 0 of 240 parts (0.0%)
   after: 44 of 320 parts (13.8%), follows batch B1
   all cavities: no clear change
   cavity 1: too few parts, 0 of 60 parts (0.0%) to 0 of 60 parts (0.0%)
   cavity 2: too few parts, 0 of 60 parts (0.0%) to 0 of 60 parts (0.0%)
   cavity 3: too few parts, 0 of 60 parts (0.0%) to 0 of 60 parts (0.0%)
   cavity 4: too few parts, 0 of 60 parts (0.0%) to 0 of 60 parts (0.0%)
   batch B1: too few parts, no parts to 44 of 80 parts (55.0%)
7. short shot at column 2, row 1: undecided
   before: 27 of 240 parts (11.3%), undecided, too few parts to compare cavity 1 with the rest
   after: 0 of 320 parts (0.0%)
   all cavities: better
   cavity 1: too few parts, 27 of 60 parts (45.0%) to 0 of 80 parts (0.0%)
   cavity 2: too few parts, 0 of 60 parts (0.0%) to 0 of 80 parts (0.0%)
   cavity 3: too few parts, 0 of 60 parts (0.0%) to 0 of 80 parts (0.0%)
   cavity 4: too few parts, 0 of 60 parts (0.0%) to 0 of 80 parts (0.0%)
Strays that don't recur: crack.

The maps are upright. Each cell shows the share of the map's parts that have the flaw there:
. none   + under 10%   1-9 at least that many tenths   # all

== 1. weld line at column 4, row 1: undecided
Showing columns 1-8, row 1.

all parts before    all parts after
84/240 35.0%        128/320 40.0%
. . . 3 . . . .     . . . 4 . . . .

== 2. flow mark at column 5, row 1: worse
Showing columns 1-8, row 1.

all parts before    all parts after
12/240 5.0%         64/320 20.0%
. . . . + . . .     . . . . 2 . . .

== 3. sink mark at column 3, row 1: undecided
Showing columns 1-8, row 1.

all parts before    all parts after
30/240 12.5%        40/320 12.5%
. . 1 . . . . .     . . 1 . . . . .

== 4. black speck at column 7, row 1: worse
Showing columns 1-8, row 1.

all parts before    all parts after
0/240 0.0%          56/320 17.5%
. . . . . . . .     . . . . . . 1 .

batch B2 before    batch B2 after
0/80 0.0%          56/80 70.0%
. . . . . . . .    . . . . . . 7 .

== 5. flash at column 1, row 1: worse
Showing columns 1-8, row 1.

all parts before    all parts after
0/240 0.0%          48/320 15.0%
. . . . . . . .     1 . . . . . . .

== 6. splay at column 6, row 1: undecided
Showing columns 1-8, row 1.

all parts before    all parts after
0/240 0.0%          44/320 13.8%
. . . . . . . .     . . . . . 1 . .

== 7. short shot at column 2, row 1: undecided
Showing columns 1-8, row 1.

all parts before    all parts after
27/240 11.3%        0/320 0.0%
. 1 . . . . . .     . . . . . . . .
