Before: 320 parts (143 clean) from 4 cavities and 4 batches.
After: 240 parts (141 clean) from 4 cavities and 3 batches.
Minimum sample: 30.

1. weld line at column 4, row 1: no clear change
   before: 128 of 320 parts (40.0%), follows every part, whatever its cavity or batch
   after: 84 of 240 parts (35.0%), follows every part, whatever its cavity or batch
   all cavities: no clear change
   cavity 1: no clear change, 32 of 80 parts (40.0%) to 21 of 60 parts (35.0%)
   cavity 2: no clear change, 32 of 80 parts (40.0%) to 21 of 60 parts (35.0%)
   cavity 3: no clear change, 32 of 80 parts (40.0%) to 21 of 60 parts (35.0%)
   cavity 4: no clear change, 32 of 80 parts (40.0%) to 21 of 60 parts (35.0%)
2. flow mark at column 5, row 1: better
   before: 64 of 320 parts (20.0%), follows every part, whatever its cavity or batch
   after: 12 of 240 parts (5.0%), follows every part, whatever its cavity or batch
   all cavities: better
   cavity 1: no clear change, 16 of 80 parts (20.0%) to 3 of 60 parts (5.0%)
   cavity 2: no clear change, 16 of 80 parts (20.0%) to 3 of 60 parts (5.0%)
   cavity 3: no clear change, 16 of 80 parts (20.0%) to 3 of 60 parts (5.0%)
   cavity 4: no clear change, 16 of 80 parts (20.0%) to 3 of 60 parts (5.0%)
3. sink mark at column 3, row 1: mixed
   before: 40 of 320 parts (12.5%), follows cavity 2
   after: 30 of 240 parts (12.5%), follows cavity 4
   all cavities: no clear change
   cavity 1: no clear change, 0 of 80 parts (0.0%) to 0 of 60 parts (0.0%)
   cavity 2: better, 40 of 80 parts (50.0%) to 0 of 60 parts (0.0%)
   cavity 3: no clear change, 0 of 80 parts (0.0%) to 0 of 60 parts (0.0%)
   cavity 4: worse, 0 of 80 parts (0.0%) to 30 of 60 parts (50.0%)
4. black speck at column 7, row 1: better
   before: 56 of 320 parts (17.5%), follows batch B2
   after: 0 of 240 parts (0.0%)
   all cavities: no clear change
   cavity 1: no clear change, 0 of 60 parts (0.0%) to 0 of 40 parts (0.0%)
   cavity 2: no clear change, 0 of 60 parts (0.0%) to 0 of 40 parts (0.0%)
   cavity 3: no clear change, 0 of 60 parts (0.0%) to 0 of 40 parts (0.0%)
   cavity 4: no clear change, 0 of 60 parts (0.0%) to 0 of 40 parts (0.0%)
   batch B2: better, 56 of 80 parts (70.0%) to 0 of 80 parts (0.0%)
5. flash at column 1, row 1: better
   before: 48 of 320 parts (15.0%), follows cavity 3
   after: 0 of 240 parts (0.0%)
   all cavities: better
   cavity 1: no clear change, 0 of 80 parts (0.0%) to 0 of 60 parts (0.0%)
   cavity 2: no clear change, 0 of 80 parts (0.0%) to 0 of 60 parts (0.0%)
   cavity 3: better, 48 of 80 parts (60.0%) to 0 of 60 parts (0.0%)
   cavity 4: no clear change, 0 of 80 parts (0.0%) to 0 of 60 parts (0.0%)
6. splay at column 6, row 1: undecided
   before: 44 of 320 parts (13.8%), follows batch B1
   after: 0 of 240 parts (0.0%)
   all cavities: no clear change
   cavity 1: no clear change, 0 of 60 parts (0.0%) to 0 of 60 parts (0.0%)
   cavity 2: no clear change, 0 of 60 parts (0.0%) to 0 of 60 parts (0.0%)
   cavity 3: no clear change, 0 of 60 parts (0.0%) to 0 of 60 parts (0.0%)
   cavity 4: no clear change, 0 of 60 parts (0.0%) to 0 of 60 parts (0.0%)
   batch B1: too few parts, 44 of 80 parts (55.0%) to no parts
7. short shot at column 2, row 1: worse
   before: 0 of 320 parts (0.0%)
   after: 27 of 240 parts (11.3%), follows cavity 1
   all cavities: worse
   cavity 1: worse, 0 of 80 parts (0.0%) to 27 of 60 parts (45.0%)
   cavity 2: no clear change, 0 of 80 parts (0.0%) to 0 of 60 parts (0.0%)
   cavity 3: no clear change, 0 of 80 parts (0.0%) to 0 of 60 parts (0.0%)
   cavity 4: no clear change, 0 of 80 parts (0.0%) to 0 of 60 parts (0.0%)
Strays that don't recur: crack.

The maps are upright. Each cell shows the share of the map's parts that have the flaw there:
. none   + under 10%   1-9 at least that many tenths   # all

== 1. weld line at column 4, row 1: no clear change
Showing columns 1-8, row 1.

all parts before    all parts after
128/320 40.0%       84/240 35.0%
. . . 4 . . . .     . . . 3 . . . .

== 2. flow mark at column 5, row 1: better
Showing columns 1-8, row 1.

all parts before    all parts after
64/320 20.0%        12/240 5.0%
. . . . 2 . . .     . . . . + . . .

== 3. sink mark at column 3, row 1: mixed
Showing columns 1-8, row 1.

all parts before    all parts after
40/320 12.5%        30/240 12.5%
. . 1 . . . . .     . . 1 . . . . .

cavity 2 before    cavity 2 after
40/80 50.0%        0/60 0.0%
. . 5 . . . . .    . . . . . . . .

cavity 4 before    cavity 4 after
0/80 0.0%          30/60 50.0%
. . . . . . . .    . . 5 . . . . .

== 4. black speck at column 7, row 1: better
Showing columns 1-8, row 1.

all parts before    all parts after
56/320 17.5%        0/240 0.0%
. . . . . . 1 .     . . . . . . . .

batch B2 before    batch B2 after
56/80 70.0%        0/80 0.0%
. . . . . . 7 .    . . . . . . . .

== 5. flash at column 1, row 1: better
Showing columns 1-8, row 1.

all parts before    all parts after
48/320 15.0%        0/240 0.0%
1 . . . . . . .     . . . . . . . .

cavity 3 before    cavity 3 after
48/80 60.0%        0/60 0.0%
6 . . . . . . .    . . . . . . . .

== 6. splay at column 6, row 1: undecided
Showing columns 1-8, row 1.

all parts before    all parts after
44/320 13.8%        0/240 0.0%
. . . . . 1 . .     . . . . . . . .

== 7. short shot at column 2, row 1: worse
Showing columns 1-8, row 1.

all parts before    all parts after
0/320 0.0%          27/240 11.3%
. . . . . . . .     . 1 . . . . . .

cavity 1 before    cavity 1 after
0/80 0.0%          27/60 45.0%
. . . . . . . .    . 4 . . . . . .
