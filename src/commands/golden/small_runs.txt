Before: 332 parts (0 clean) from 5 cavities and 2 batches.
After: 352 parts (0 clean) from 5 cavities and 2 batches.
Minimum sample: 30.

1. weld line at columns 1-3, row 1: no clear change
   before: 332 of 332 parts (100.0%), follows every part, whatever its cavity or batch
   after: 352 of 352 parts (100.0%), follows every part, whatever its cavity or batch
   all cavities: no clear change
   cavity 1: no clear change, 80 of 80 parts (100.0%) to 80 of 80 parts (100.0%)
   cavity 2: no clear change, 80 of 80 parts (100.0%) to 80 of 80 parts (100.0%)
   cavity 3: no clear change, 80 of 80 parts (100.0%) to 80 of 80 parts (100.0%)
   cavity 4: no clear change, 52 of 52 parts (100.0%) to 52 of 52 parts (100.0%)
   cavity 5: no clear change, 40 of 40 parts (100.0%) to 60 of 60 parts (100.0%)
2. burn at column 3, row 4: undecided
   before: 60 of 332 parts (18.1%), follows batch B2
   after: 20 of 352 parts (5.7%), follows cavity 5
   all cavities: no clear change
   cavity 1: no clear change, 0 of 40 parts (0.0%) to 0 of 40 parts (0.0%)
   cavity 2: no clear change, 0 of 40 parts (0.0%) to 0 of 40 parts (0.0%)
   cavity 3: no clear change, 0 of 40 parts (0.0%) to 0 of 40 parts (0.0%)
   cavity 4: no clear change, 0 of 40 parts (0.0%) to 0 of 40 parts (0.0%)
   cavity 5: no clear change, 0 of 40 parts (0.0%) to 0 of 40 parts (0.0%)
   batch B2: better, 60 of 132 parts (45.5%) to 20 of 152 parts (13.2%)
   cavity 5 in batch B2: too few parts, no parts to 20 of 20 parts (100.0%)
3. flow mark at column 5, row 4: better
   before: 66 of 332 parts (19.9%), follows batch B2
   after: 9 of 352 parts (2.6%), follows cavity 4
   all cavities: no clear change
   cavity 1: no clear change, 0 of 40 parts (0.0%) to 0 of 40 parts (0.0%)
   cavity 2: no clear change, 0 of 40 parts (0.0%) to 0 of 40 parts (0.0%)
   cavity 3: no clear change, 0 of 40 parts (0.0%) to 0 of 40 parts (0.0%)
   cavity 4: no clear change, 0 of 40 parts (0.0%) to 0 of 40 parts (0.0%)
   cavity 5: no clear change, 0 of 40 parts (0.0%) to 0 of 40 parts (0.0%)
   batch B2: better, 66 of 132 parts (50.0%) to 9 of 152 parts (5.9%)
4. splay at column 1, row 4: undecided
   before: 60 of 332 parts (18.1%), follows batch B2
   after: 12 of 352 parts (3.4%), follows cavity 4
   all cavities: no clear change
   cavity 1: no clear change, 0 of 40 parts (0.0%) to 0 of 40 parts (0.0%)
   cavity 2: no clear change, 0 of 40 parts (0.0%) to 0 of 40 parts (0.0%)
   cavity 3: no clear change, 0 of 40 parts (0.0%) to 0 of 40 parts (0.0%)
   cavity 4: no clear change, 0 of 40 parts (0.0%) to 0 of 40 parts (0.0%)
   cavity 5: no clear change, 0 of 40 parts (0.0%) to 0 of 40 parts (0.0%)
   batch B2: better, 60 of 132 parts (45.5%) to 12 of 152 parts (7.9%)
   cavity 4 in batch B2: too few parts, 0 of 12 parts (0.0%) to 12 of 12 parts (100.0%)

The maps are upright. Each cell shows the share of the map's parts that have the flaw there:
. none   + under 10%   1-9 at least that many tenths   # all

== 1. weld line at columns 1-3, row 1: no clear change
Showing columns 1-7, rows 1-4.

all parts before    all parts after
332/332 100.0%      352/352 100.0%
# # # + + . .       # # # . . . .
. . . . + . .       . . . . . . .
. . . . . . .       . . . . . . .
. . . . . . .       . . . . . . .

== 2. burn at column 3, row 4: undecided
Showing columns 1-7, rows 1-4.

all parts before    all parts after
60/332 18.1%        20/352 5.7%
. . . . . . .       . . . . . . .
. . . . . . .       . . . . . . .
. . . . . . .       . . . . . . .
. . 1 . . . .       . . + . . . .

batch B2 before    batch B2 after
60/132 45.5%       20/152 13.2%
. . . . . . .      . . . . . . .
. . . . . . .      . . . . . . .
. . . . . . .      . . . . . . .
. . 4 . . . .      . . 1 . . . .

== 3. flow mark at column 5, row 4: better
Showing columns 1-7, rows 1-4.

all parts before    all parts after
66/332 19.9%        9/352 2.6%
. . . . . . .       . . . . . . .
. . . . . . .       . . . . . . .
. . . . . . .       . . . . . . .
. . . . 1 . .       . . . . + . .

batch B2 before    batch B2 after
66/132 50.0%       9/152 5.9%
. . . . . . .      . . . . . . .
. . . . . . .      . . . . . . .
. . . . . . .      . . . . . . .
. . . . 5 . .      . . . . + . .

== 4. splay at column 1, row 4: undecided
Showing columns 1-7, rows 1-4.

all parts before    all parts after
60/332 18.1%        12/352 3.4%
. . . . . . .       . . . . . . .
. . . . . . .       . . . . . . .
. . . . . . .       . . . . . . .
1 . . . . . .       + . . . . . .

batch B2 before    batch B2 after
60/132 45.5%       12/152 7.9%
. . . . . . .      . . . . . . .
. . . . . . .      . . . . . . .
. . . . . . .      . . . . . . .
4 . . . . . .      + . . . . . .
