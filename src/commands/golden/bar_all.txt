80 parts (47 clean) from 2 cavities and 10 batches. Minimum sample: 8.

1. flash at columns 32-33, rows 1-2: follows cavity 2
   28 flaws on 28 of 80 parts (35.0%)
   cavity 2: 28 of 40 parts (70.0%); the rest: 0 of 40 parts (0.0%)
2. void at column 1, row 2: follows batch B7
   8 flaws on 8 of 80 parts (10.0%)
   batch B7: 8 of 8 parts (100.0%); the rest: 0 of 72 parts (0.0%)

The maps are upright. Each cell shows the share of the map's parts that have the flaw there:
. none   + under 10%   1-9 at least that many tenths   # all

== 1. flash at columns 32-33, rows 1-2: follows cavity 2
Showing columns 30-34, rows 1-2.

all parts
28/80 35.0%
. . 3 . .
. . . 3 .

cavity 1       cavity 2
0/40 0.0%      28/40 70.0%
. . . . .      . . 7 . .
. . . . .      . . . 7 .

batch B1     batch B2     batch B3     batch B4     batch B5     batch B6     batch B7     batch B8
3/8 37.5%    2/8 25.0%    3/8 37.5%    2/8 25.0%    3/8 37.5%    2/8 25.0%    3/8 37.5%    2/8 25.0%
. . 3 . .    . . 2 . .    . . 3 . .    . . 2 . .    . . 3 . .    . . 2 . .    . . 3 . .    . . 2 . .
. . . 3 .    . . . 2 .    . . . 3 .    . . . 2 .    . . . 3 .    . . . 2 .    . . . 3 .    . . . 2 .

batch B9     batch B10
4/8 50.0%    4/8 50.0%
. . 5 . .    . . 5 . .
. . . 5 .    . . . 5 .

== 2. void at column 1, row 2: follows batch B7
Showing columns 1-3, rows 1-2.

all parts
8/80 10.0%
. . .
1 . .

cavity 1      cavity 2
4/40 10.0%    4/40 10.0%
. . .         . . .
1 . .         1 . .

batch B1      batch B2      batch B3      batch B4      batch B5      batch B6      batch B7
0/8 0.0%      0/8 0.0%      0/8 0.0%      0/8 0.0%      0/8 0.0%      0/8 0.0%      8/8 100.0%
. . .         . . .         . . .         . . .         . . .         . . .         . . .
. . .         . . .         . . .         . . .         . . .         . . .         # . .

batch B8      batch B9      batch B10
0/8 0.0%      0/8 0.0%      0/8 0.0%
. . .         . . .         . . .
. . .         . . .         . . .
