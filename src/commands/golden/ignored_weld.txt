332 parts (0 clean) from 5 cavities and 2 batches. Minimum sample: 30.
Ignoring column 4, row 1.

1. weld line at columns 1-3, row 1: follows every part, whatever its cavity or batch
   332 flaws on 332 of 332 parts (100.0%)
2. flow mark at column 5, row 4: follows batch B2
   66 flaws on 66 of 332 parts (19.9%)
   batch B2: 66 of 132 parts (50.0%); the rest: 0 of 200 parts (0.0%)
3. burn at column 3, row 4: follows batch B2
   60 flaws on 60 of 332 parts (18.1%)
   batch B2: 60 of 132 parts (45.5%); the rest: 0 of 200 parts (0.0%)
4. splay at column 1, row 4: follows batch B2
   60 flaws on 60 of 332 parts (18.1%)
   batch B2: 60 of 132 parts (45.5%); the rest: 0 of 200 parts (0.0%)

The maps are upright. Each cell shows the share of the map's parts that have the flaw there:
. none   + under 10%   1-9 at least that many tenths   # all

== 1. weld line at columns 1-3, row 1: follows every part, whatever its cavity or batch
Showing columns 1-7, rows 1-4.

all parts
332/332 100.0%
# # # . + . .
. . . . + . .
. . . . . . .
. . . . . . .

cavity 1         cavity 2         cavity 3         cavity 4         cavity 5
80/80 100.0%     80/80 100.0%     80/80 100.0%     52/52 100.0%     40/40 100.0%
# # # . + . .    # # # . . . .    # # # . . . .    # # # . . . .    # # # . . . .
. . . . . . .    . . . . + . .    . . . . . . .    . . . . . . .    . . . . . . .
. . . . . . .    . . . . . . .    . . . . . . .    . . . . . . .    . . . . . . .
. . . . . . .    . . . . . . .    . . . . . . .    . . . . . . .    . . . . . . .

batch B1          batch B2
200/200 100.0%    132/132 100.0%
# # # . + . .     # # # . . . .
. . . . + . .     . . . . . . .
. . . . . . .     . . . . . . .
. . . . . . .     . . . . . . .

== 2. flow mark at column 5, row 4: follows batch B2
Showing columns 1-7, rows 1-4.

all parts
66/332 19.9%
. . . . . . .
. . . . . . .
. . . . . . .
. . . . 1 . .

cavity 1         cavity 2         cavity 3         cavity 4         cavity 5
20/80 25.0%      20/80 25.0%      20/80 25.0%      6/52 11.5%       0/40 0.0%
. . . . . . .    . . . . . . .    . . . . . . .    . . . . . . .    . . . . . . .
. . . . . . .    . . . . . . .    . . . . . . .    . . . . . . .    . . . . . . .
. . . . . . .    . . . . . . .    . . . . . . .    . . . . . . .    . . . . . . .
. . . . 2 . .    . . . . 2 . .    . . . . 2 . .    . . . . 1 . .    . . . . . . .

batch B1         batch B2
0/200 0.0%       66/132 50.0%
. . . . . . .    . . . . . . .
. . . . . . .    . . . . . . .
. . . . . . .    . . . . . . .
. . . . . . .    . . . . 5 . .

== 3. burn at column 3, row 4: follows batch B2
Showing columns 1-7, rows 1-4.

all parts
60/332 18.1%
. . . . . . .
. . . . . . .
. . . . . . .
. . 1 . . . .

cavity 1         cavity 2         cavity 3         cavity 4         cavity 5
20/80 25.0%      20/80 25.0%      20/80 25.0%      0/52 0.0%        0/40 0.0%
. . . . . . .    . . . . . . .    . . . . . . .    . . . . . . .    . . . . . . .
. . . . . . .    . . . . . . .    . . . . . . .    . . . . . . .    . . . . . . .
. . . . . . .    . . . . . . .    . . . . . . .    . . . . . . .    . . . . . . .
. . 2 . . . .    . . 2 . . . .    . . 2 . . . .    . . . . . . .    . . . . . . .

batch B1         batch B2
0/200 0.0%       60/132 45.5%
. . . . . . .    . . . . . . .
. . . . . . .    . . . . . . .
. . . . . . .    . . . . . . .
. . . . . . .    . . 4 . . . .

== 4. splay at column 1, row 4: follows batch B2
Showing columns 1-7, rows 1-4.

all parts
60/332 18.1%
. . . . . . .
. . . . . . .
. . . . . . .
1 . . . . . .

cavity 1         cavity 2         cavity 3         cavity 4         cavity 5
20/80 25.0%      20/80 25.0%      20/80 25.0%      0/52 0.0%        0/40 0.0%
. . . . . . .    . . . . . . .    . . . . . . .    . . . . . . .    . . . . . . .
. . . . . . .    . . . . . . .    . . . . . . .    . . . . . . .    . . . . . . .
. . . . . . .    . . . . . . .    . . . . . . .    . . . . . . .    . . . . . . .
2 . . . . . .    2 . . . . . .    2 . . . . . .    . . . . . . .    . . . . . . .

batch B1         batch B2
0/200 0.0%       60/132 45.5%
. . . . . . .    . . . . . . .
. . . . . . .    . . . . . . .
. . . . . . .    . . . . . . .
. . . . . . .    4 . . . . . .
