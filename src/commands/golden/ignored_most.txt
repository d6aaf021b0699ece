96 parts (80 clean) from 4 cavities and 2 batches. Minimum sample: 10.
Ignoring columns 3-6, rows 1-4.

1. black speck in no one spot: follows every part, whatever its cavity or batch
   16 flaws on 16 of 96 parts (16.7%)

The maps are upright. Each cell shows the share of the map's parts that have the flaw there:
. none   + under 10%   1-9 at least that many tenths   # all

== 1. black speck in no one spot: follows every part, whatever its cavity or batch
Showing columns 1-6, rows 1-4.

all parts
16/96 16.7%
+ + . . . .
+ + . . . .
+ + . . . .
+ + . . . .

cavity 1       cavity 2       cavity 3       cavity 4
4/24 16.7%     3/24 12.5%     6/24 25.0%     3/24 12.5%
. + . . . .    . . . . . .    + . . . . .    . + . . . .
. . . . . .    + + . . . .    . . . . . .    . + . . . .
+ + . . . .    . . . . . .    . + . . . .    . . . . . .
. . . . . .    . . . . . .    + + . . . .    . + . . . .

batch B1       batch B2
9/48 18.8%     7/48 14.6%
+ + . . . .    + + . . . .
+ + . . . .    . + . . . .
+ + . . . .    + + . . . .
+ + . . . .    + + . . . .
