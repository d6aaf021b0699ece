Before: 96 parts (28 clean) from 4 cavities and 2 batches.
After: 96 parts (46 clean) from 4 cavities and 2 batches.
Minimum sample: 10.
Ignoring columns 3-4, row 1.
Ignoring column 4, rows 1-2.

1. black speck in no one spot: no clear change
   before: 42 of 96 parts (43.8%), follows every part, whatever its cavity or batch
   after: 41 of 96 parts (42.7%), follows every part, whatever its cavity or batch
   all cavities: no clear change
   cavity 1: no clear change, 11 of 24 parts (45.8%) to 11 of 24 parts (45.8%)
   cavity 2: no clear change, 11 of 24 parts (45.8%) to 12 of 24 parts (50.0%)
   cavity 3: no clear change, 12 of 24 parts (50.0%) to 10 of 24 parts (41.7%)
   cavity 4: no clear change, 8 of 24 parts (33.3%) to 8 of 24 parts (33.3%)
2. splay at column 6, row 4: mixed
   before: 36 of 96 parts (37.5%), follows batch B2
   after: 12 of 96 parts (12.5%), follows cavity 4
   all cavities: no clear change
   cavity 1: no clear change, 0 of 12 parts (0.0%) to 0 of 12 parts (0.0%)
   cavity 2: no clear change, 0 of 12 parts (0.0%) to 0 of 12 parts (0.0%)
   cavity 3: no clear change, 0 of 12 parts (0.0%) to 0 of 12 parts (0.0%)
   cavity 4: no clear change, 0 of 12 parts (0.0%) to 0 of 12 parts (0.0%)
   batch B2: better, 36 of 48 parts (75.0%) to 12 of 48 parts (25.0%)
   cavity 4 in batch B2: worse, 0 of 12 parts (0.0%) to 12 of 12 parts (100.0%)
3. flash at column 5, row 1: better
   before: 18 of 96 parts (18.8%), follows cavity 3
   after: 0 of 96 parts (0.0%)
   all cavities: better
   cavity 1: no clear change, 0 of 24 parts (0.0%) to 0 of 24 parts (0.0%)
   cavity 2: no clear change, 0 of 24 parts (0.0%) to 0 of 24 parts (0.0%)
   cavity 3: better, 18 of 24 parts (75.0%) to 0 of 24 parts (0.0%)
   cavity 4: no clear change, 0 of 24 parts (0.0%) to 0 of 24 parts (0.0%)

The maps are upright. Each cell shows the share of the map's parts that have the flaw there:
. none   + under 10%   1-9 at least that many tenths   # all

== 1. black speck in no one spot: no clear change
Showing columns 1-6, rows 1-4.

all parts before    all parts after
42/96 43.8%         41/96 42.7%
+ + . . + +         + + . . + +
+ + + . + +         + + + . + +
+ + + + + +         + + + + + +
+ + + + + +         + + + + + +

== 2. splay at column 6, row 4: mixed
Showing columns 1-6, rows 1-4.

all parts before    all parts after
36/96 37.5%         12/96 12.5%
. . . . . .         . . . . . .
. . . . . .         . . . . . .
. . . . . .         . . . . . .
. . . . . 3         . . . . . 1

batch B2 before    batch B2 after
36/48 75.0%        12/48 25.0%
. . . . . .        . . . . . .
. . . . . .        . . . . . .
. . . . . .        . . . . . .
. . . . . 7        . . . . . 2

cavity 4 in batch B2 before    cavity 4 in batch B2 after
0/12 0.0%                      12/12 100.0%
. . . . . .                    . . . . . .
. . . . . .                    . . . . . .
. . . . . .                    . . . . . .
. . . . . .                    . . . . . #

== 3. flash at column 5, row 1: better
Showing columns 1-6, rows 1-4.

all parts before    all parts after
18/96 18.8%         0/96 0.0%
. . . . 1 .         . . . . . .
. . . . . .         . . . . . .
. . . . . .         . . . . . .
. . . . . .         . . . . . .

cavity 3 before    cavity 3 after
18/24 75.0%        0/24 0.0%
. . . . 7 .        . . . . . .
. . . . . .        . . . . . .
. . . . . .        . . . . . .
. . . . . .        . . . . . .
