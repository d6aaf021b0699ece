400 parts (0 clean) from 4 cavities and 2 batches. Minimum sample: 30.

1. flash at column 1, row 1: follows every part, whatever its cavity or batch
   400 flaws on 400 of 400 parts (100.0%)
2. flash in no one spot: follows every part, whatever its cavity or batch
   120 flaws on 120 of 400 parts (30.0%)
3. short shot at columns 6-10, rows 1-6: follows cavity 2
   42 flaws on 42 of 400 parts (10.5%)
   cavity 2: 19 of 100 parts (19.0%); the rest: 23 of 300 parts (7.7%)
4. short shot in no one spot: follows every part, whatever its cavity or batch
   26 flaws on 26 of 400 parts (6.5%)
5. flash at column 3, row 1: follows cavity 3
   20 flaws on 20 of 400 parts (5.0%)
   cavity 3: 20 of 100 parts (20.0%); the rest: 0 of 300 parts (0.0%)

The maps are upright. Each cell shows the share of the map's parts that have the flaw there:
. none   + under 10%   1-9 at least that many tenths   # all

== 1. flash at column 1, row 1: follows every part, whatever its cavity or batch
Showing columns 1-10, rows 1-6.

all parts
400/400 100.0%
# + . . . . . . . .
. . . . . . . . . .
. . . . . . . . . .
. . . . . . . . . .
. . . . . . . . . .
. . . . . . . . . .

cavity 1               cavity 2               cavity 3               cavity 4
100/100 100.0%         100/100 100.0%         100/100 100.0%         100/100 100.0%
# + . . . . . . . .    # + . . . . . . . .    # + . . . . . . . .    # + . . . . . . . .
. . . . . . . . . .    . . . . . . . . . .    . . . . . . . . . .    . . . . . . . . . .
. . . . . . . . . .    . . . . . . . . . .    . . . . . . . . . .    . . . . . . . . . .
. . . . . . . . . .    . . . . . . . . . .    . . . . . . . . . .    . . . . . . . . . .
. . . . . . . . . .    . . . . . . . . . .    . . . . . . . . . .    . . . . . . . . . .
. . . . . . . . . .    . . . . . . . . . .    . . . . . . . . . .    . . . . . . . . . .

batch B1               batch B2
200/200 100.0%         200/200 100.0%
# + . . . . . . . .    # + . . . . . . . .
. . . . . . . . . .    . . . . . . . . . .
. . . . . . . . . .    . . . . . . . . . .
. . . . . . . . . .    . . . . . . . . . .
. . . . . . . . . .    . . . . . . . . . .
. . . . . . . . . .    . . . . . . . . . .

== 2. flash in no one spot: follows every part, whatever its cavity or batch
Showing columns 1-10, rows 1-6.

all parts
120/400 30.0%
. . . . . . . . . .
. . . . . . . . . .
+ + + + + + + + + +
+ + + + + + + + + +
+ + + + + + + + + +
+ + + + + + + + + +

cavity 1               cavity 2               cavity 3               cavity 4
30/100 30.0%           30/100 30.0%           30/100 30.0%           30/100 30.0%
. . . . . . . . . .    . . . . . . . . . .    . . . . . . . . . .    . . . . . . . . . .
. . . . . . . . . .    . . . . . . . . . .    . . . . . . . . . .    . . . . . . . . . .
+ + + + + + + + + +    + + + + + + + + + +    + + + + + + + + + +    . . . . . . . . . .
+ + + + + + + + + +    + + + + + + + + + +    . . . . . . . . . .    + + + + + + + + + +
+ + + + + + + + + +    . . . . . . . . . .    + + + + + + + + + +    + + + + + + + + + +
. . . . . . . . . .    + + + + + + + + + +    + + + + + + + + + +    + + + + + + + + + +

batch B1               batch B2
60/200 30.0%           60/200 30.0%
. . . . . . . . . .    . . . . . . . . . .
. . . . . . . . . .    . . . . . . . . . .
+ + + + + + + + + +    + + + + + + + + + +
+ + + + + + + + + +    + + + + + + + + + +
+ + + + + + + + + +    + + + + + + + + + +
+ + + + + + + + + +    + + + + + + + + + +

== 3. short shot at columns 6-10, rows 1-6: follows cavity 2
Showing columns 1-10, rows 1-6.

all parts
42/400 10.5%
. . + + + + + + + +
. . + + + + + + + +
. . + + + + + + + +
. . + + + + + + + +
. . + + + + + + + +
. . + + + + + + + +

cavity 1               cavity 2               cavity 3               cavity 4
7/100 7.0%             19/100 19.0%           8/100 8.0%             8/100 8.0%
. . . . . . + . + .    . . + + + + 1 1 1 1    . . . . . + . + . +    . . . . . . . . . .
. . . . . . . . . .    . . + + + + 1 1 1 1    . . . . . . . . . .    . . . . . + . + . +
. . . . . + . + . +    . . + + + + 1 1 1 1    . . . . . . + . + .    . . . . . . . . . .
. . . . . . . . . .    . . + + + 1 1 1 1 1    . . . . . . . . . .    . . . . . . + . + .
. . . . . . + . + .    . . + + + + 1 1 1 1    . . . . . + . + . +    . . . . . . . . . .
. . . . . . . . . .    . . + + + + 1 1 1 1    . . . . . . . . . .    . . . . . + . + . +

batch B1               batch B2
20/200 10.0%           22/200 11.0%
. . + + + + + + + +    . . + + + + + + + +
. . + + + + + + + +    . . + + + + + + + +
. . + + + + + + + +    . . + + + + + + + +
. . + + + + + + + +    . . + + + + + + + +
. . + + + + + + + +    . . + + + + + + + +
. . + + + + + + + +    . . + + + + + + + +

== 4. short shot in no one spot: follows every part, whatever its cavity or batch
Showing columns 1-10, rows 1-6.

all parts
26/400 6.5%
. . . . + . . . . .
+ + + + + . . . . .
+ + + + + . . . . .
+ + + + + . . . . .
+ + + + + . . . . .
+ + + + + . . . . .

cavity 1               cavity 2               cavity 3               cavity 4
7/100 7.0%             7/100 7.0%             6/100 6.0%             6/100 6.0%
. . . . + . . . . .    . . . . . . . . . .    . . . . . . . . . .    . . . . . . . . . .
+ . . . . . . . . .    . + . . + . . . . .    . . + . . . . . . .    . . . + . . . . . .
. . . + . . . . . .    + . . . . . . . . .    . + . . + . . . . .    . . + . . . . . . .
. . + . . . . . . .    . . . + . . . . . .    + . . . . . . . . .    . + . . + . . . . .
. + . . + . . . . .    . . + . . . . . . .    . . . + . . . . . .    + . . . . . . . . .
+ . . . . . . . . .    . + . . + . . . . .    . . + . . . . . . .    . . . + . . . . . .

batch B1               batch B2
14/200 7.0%            12/200 6.0%
. . . . . . . . . .    . . . . + . . . . .
+ . + . . . . . . .    . + . + + . . . . .
+ . + + . . . . . .    . + . . + . . . . .
+ . . + . . . . . .    . + + . + . . . . .
+ + . + + . . . . .    . . + . . . . . . .
. + . + + . . . . .    + . + . . . . . . .

== 5. flash at column 3, row 1: follows cavity 3
Showing columns 1-10, rows 1-6.

all parts
20/400 5.0%
. . + . . . . . . .
. . . . . . . . . .
. . . . . . . . . .
. . . . . . . . . .
. . . . . . . . . .
. . . . . . . . . .

cavity 1               cavity 2               cavity 3               cavity 4
0/100 0.0%             0/100 0.0%             20/100 20.0%           0/100 0.0%
. . . . . . . . . .    . . . . . . . . . .    . . 2 . . . . . . .    . . . . . . . . . .
. . . . . . . . . .    . . . . . . . . . .    . . . . . . . . . .    . . . . . . . . . .
. . . . . . . . . .    . . . . . . . . . .    . . . . . . . . . .    . . . . . . . . . .
. . . . . . . . . .    . . . . . . . . . .    . . . . . . . . . .    . . . . . . . . . .
. . . . . . . . . .    . . . . . . . . . .    . . . . . . . . . .    . . . . . . . . . .
. . . . . . . . . .    . . . . . . . . . .    . . . . . . . . . .    . . . . . . . . . .

batch B1               batch B2
10/200 5.0%            10/200 5.0%
. . + . . . . . . .    . . + . . . . . . .
. . . . . . . . . .    . . . . . . . . . .
. . . . . . . . . .    . . . . . . . . . .
. . . . . . . . . .    . . . . . . . . . .
. . . . . . . . . .    . . . . . . . . . .
. . . . . . . . . .    . . . . . . . . . .
