800 parts (614 clean) from 4 cavities and 2 batches. Minimum sample: 30.

1. black speck in no one spot: follows every part, whatever its cavity or batch
   162 flaws on 162 of 800 parts (20.3%)
2. black speck at column 5, row 1: follows cavity 3
   24 flaws on 24 of 800 parts (3.0%)
   cavity 3: 19 of 200 parts (9.5%); the rest: 5 of 600 parts (0.8%)

The maps are upright. Each cell shows the share of the map's parts that have the flaw there:
. none   + under 10%   1-9 at least that many tenths   # all

== 1. black speck in no one spot: follows every part, whatever its cavity or batch
Showing columns 1-8, rows 1-8.

all parts
162/800 20.3%
+ + + + . + + +
+ . . . . . . +
+ . . . . . . +
+ . . . . . . +
+ . . . . . . +
+ . . . . . . +
+ . . . . . . +
+ + + + + + + +

cavity 1           cavity 2           cavity 3           cavity 4
41/200 20.5%       40/200 20.0%       41/200 20.5%       40/200 20.0%
+ + + + . + + +    + + + + . + + +    + + + + . + + +    + + + + . + + +
+ . . . . . . +    + . . . . . . +    + . . . . . . +    + . . . . . . +
+ . . . . . . +    + . . . . . . +    + . . . . . . +    + . . . . . . +
+ . . . . . . +    + . . . . . . +    + . . . . . . +    + . . . . . . +
+ . . . . . . +    + . . . . . . +    + . . . . . . +    + . . . . . . +
+ . . . . . . +    + . . . . . . +    + . . . . . . +    + . . . . . . +
+ . . . . . . +    + . . . . . . +    + . . . . . . +    + . . . . . . +
+ + + + + + + +    + + + + + + + +    + + + + + + + +    + + + + + + + +

batch B1           batch B2
80/400 20.0%       82/400 20.5%
+ + + + . + + +    + + + + . + + +
+ . . . . . . +    + . . . . . . +
+ . . . . . . +    + . . . . . . +
+ . . . . . . +    + . . . . . . +
+ . . . . . . +    + . . . . . . +
+ . . . . . . +    + . . . . . . +
+ . . . . . . +    + . . . . . . +
+ + + + + + + +    + + + + + + + +

== 2. black speck at column 5, row 1: follows cavity 3
Showing columns 1-8, rows 1-8.

all parts
24/800 3.0%
. . . . + . . .
. . . . . . . .
. . . . . . . .
. . . . . . . .
. . . . . . . .
. . . . . . . .
. . . . . . . .
. . . . . . . .

cavity 1           cavity 2           cavity 3           cavity 4
1/200 0.5%         2/200 1.0%         19/200 9.5%        2/200 1.0%
. . . . + . . .    . . . . + . . .    . . . . + . . .    . . . . + . . .
. . . . . . . .    . . . . . . . .    . . . . . . . .    . . . . . . . .
. . . . . . . .    . . . . . . . .    . . . . . . . .    . . . . . . . .
. . . . . . . .    . . . . . . . .    . . . . . . . .    . . . . . . . .
. . . . . . . .    . . . . . . . .    . . . . . . . .    . . . . . . . .
. . . . . . . .    . . . . . . . .    . . . . . . . .    . . . . . . . .
. . . . . . . .    . . . . . . . .    . . . . . . . .    . . . . . . . .
. . . . . . . .    . . . . . . . .    . . . . . . . .    . . . . . . . .

batch B1           batch B2
13/400 3.3%        11/400 2.8%
. . . . + . . .    . . . . + . . .
. . . . . . . .    . . . . . . . .
. . . . . . . .    . . . . . . . .
. . . . . . . .    . . . . . . . .
. . . . . . . .    . . . . . . . .
. . . . . . . .    . . . . . . . .
. . . . . . . .    . . . . . . . .
. . . . . . . .    . . . . . . . .
