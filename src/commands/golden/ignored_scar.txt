96 parts (26 clean) from 4 cavities and 2 batches. Minimum sample: 10.
Ignoring columns 3-4, row 1.

1. black speck in no one spot: follows every part, whatever its cavity or batch
   44 flaws on 44 of 96 parts (45.8%)
2. splay at column 6, row 4: follows batch B2
   36 flaws on 36 of 96 parts (37.5%)
   batch B2: 36 of 48 parts (75.0%); the rest: 0 of 48 parts (0.0%)
3. flash at column 5, row 1: follows cavity 3
   18 flaws on 18 of 96 parts (18.8%)
   cavity 3: 18 of 24 parts (75.0%); the rest: 0 of 72 parts (0.0%)

The maps are upright. Each cell shows the share of the map's parts that have the flaw there:
. none   + under 10%   1-9 at least that many tenths   # all

== 1. black speck in no one spot: follows every part, whatever its cavity or batch
Showing columns 1-6, rows 1-4.

all parts
44/96 45.8%
+ + . . + +
+ + + + + +
+ + + + + +
+ + + + + +

cavity 1       cavity 2       cavity 3       cavity 4
11/24 45.8%    12/24 50.0%    12/24 50.0%    9/24 37.5%
. + . . + .    . . . . . +    + . . . . .    . + . . + +
. . + . + +    + + + + . .    . . . . + +    . + . + . .
+ + . . . .    . . + + + .    . + . . + +    . . . + . +
. . + + + .    . . . . . +    + + + . + .    . + . + . .

batch B1       batch B2
26/48 54.2%    18/48 37.5%
+ + . . + +    + + . . + +
+ + . + + +    . + + . + +
+ + + + + +    + + + + + +
+ + + + + +    + + . . + .

== 2. splay at column 6, row 4: follows batch B2
Showing columns 1-6, rows 1-4.

all parts
36/96 37.5%
. . . . . .
. . . . . .
. . . . . .
. . . . . 3

cavity 1       cavity 2       cavity 3       cavity 4
12/24 50.0%    12/24 50.0%    12/24 50.0%    0/24 0.0%
. . . . . .    . . . . . .    . . . . . .    . . . . . .
. . . . . .    . . . . . .    . . . . . .    . . . . . .
. . . . . .    . . . . . .    . . . . . .    . . . . . .
. . . . . 5    . . . . . 5    . . . . . 5    . . . . . .

batch B1       batch B2
0/48 0.0%      36/48 75.0%
. . . . . .    . . . . . .
. . . . . .    . . . . . .
. . . . . .    . . . . . .
. . . . . .    . . . . . 7

== 3. flash at column 5, row 1: follows cavity 3
Showing columns 1-6, rows 1-4.

all parts
18/96 18.8%
. . . . 1 .
. . . . . .
. . . . . .
. . . . . .

cavity 1       cavity 2       cavity 3       cavity 4
0/24 0.0%      0/24 0.0%      18/24 75.0%    0/24 0.0%
. . . . . .    . . . . . .    . . . . 7 .    . . . . . .
. . . . . .    . . . . . .    . . . . . .    . . . . . .
. . . . . .    . . . . . .    . . . . . .    . . . . . .
. . . . . .    . . . . . .    . . . . . .    . . . . . .

batch B1       batch B2
9/48 18.8%     9/48 18.8%
. . . . 1 .    . . . . 1 .
. . . . . .    . . . . . .
. . . . . .    . . . . . .
. . . . . .    . . . . . .
