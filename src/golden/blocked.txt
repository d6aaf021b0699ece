Before: 320 parts (143 clean) from 4 cavities and 4 batches.
After: 160 parts (70 clean) from 4 cavities and 2 batches.
Minimum sample: 40.

1. weld line at column 4, row 1: worse
   before: 128 of 320 parts (40.0%), follows every part, whatever its cavity or batch
   after: 88 of 160 parts (55.0%), follows cavity 4 and cavity 1
   all cavities: worse
   cavity 1: worse, 32 of 80 parts (40.0%) to 36 of 40 parts (90.0%)
   cavity 2: no clear change, 32 of 80 parts (40.0%) to 16 of 40 parts (40.0%)
   cavity 3: too few parts, 32 of 80 parts (40.0%) to no parts
   cavity 4: worse, 32 of 80 parts (40.0%) to 36 of 40 parts (90.0%)
   cavity 5: too few parts, no parts to 0 of 40 parts (0.0%)
2. black speck at column 7, row 1: undecided
   before: 56 of 320 parts (17.5%), follows batch B2
   after: 30 of 160 parts (18.8%), follows batch B8
   all cavities: no clear change
   cavity 1: too few parts, 0 of 60 parts (0.0%) to 0 of 20 parts (0.0%)
   cavity 2: too few parts, 0 of 60 parts (0.0%) to 0 of 20 parts (0.0%)
   cavity 3: too few parts, 0 of 60 parts (0.0%) to no parts
   cavity 4: too few parts, 0 of 60 parts (0.0%) to 0 of 20 parts (0.0%)
   cavity 5: too few parts, no parts to 0 of 20 parts (0.0%)
   batch B2: too few parts, 56 of 80 parts (70.0%) to no parts
   batch B8: too few parts, no parts to 30 of 80 parts (37.5%)
3. flow mark at column 5, row 1: undecided
   before: 64 of 320 parts (20.0%), follows every part, whatever its cavity or batch
   after: 0 of 160 parts (0.0%)
   all cavities: better
   cavity 1: better, 16 of 80 parts (20.0%) to 0 of 40 parts (0.0%)
   cavity 2: better, 16 of 80 parts (20.0%) to 0 of 40 parts (0.0%)
   cavity 3: too few parts, 16 of 80 parts (20.0%) to no parts
   cavity 4: better, 16 of 80 parts (20.0%) to 0 of 40 parts (0.0%)
   cavity 5: too few parts, no parts to 0 of 40 parts (0.0%)
4. flash at column 1, row 1: undecided
   before: 48 of 320 parts (15.0%), follows cavity 3
   after: 0 of 160 parts (0.0%)
   all cavities: no clear change
   cavity 1: no clear change, 0 of 80 parts (0.0%) to 0 of 40 parts (0.0%)
   cavity 2: no clear change, 0 of 80 parts (0.0%) to 0 of 40 parts (0.0%)
   cavity 3: too few parts, 48 of 80 parts (60.0%) to no parts
   cavity 4: no clear change, 0 of 80 parts (0.0%) to 0 of 40 parts (0.0%)
   cavity 5: too few parts, no parts to 0 of 40 parts (0.0%)
5. splay at column 6, row 1: undecided
   before: 44 of 320 parts (13.8%), follows batch B1
   after: 0 of 160 parts (0.0%)
   all cavities: no clear change
   cavity 1: no clear change, 0 of 60 parts (0.0%) to 0 of 40 parts (0.0%)
   cavity 2: no clear change, 0 of 60 parts (0.0%) to 0 of 40 parts (0.0%)
   cavity 3: too few parts, 0 of 60 parts (0.0%) to no parts
   cavity 4: no clear change, 0 of 60 parts (0.0%) to 0 of 40 parts (0.0%)
   cavity 5: too few parts, no parts to 0 of 40 parts (0.0%)
   batch B1: too few parts, 44 of 80 parts (55.0%) to no parts
6. sink mark at column 3, row 1: better
   before: 40 of 320 parts (12.5%), follows cavity 2
   after: 0 of 160 parts (0.0%)
   all cavities: better
   cavity 1: no clear change, 0 of 80 parts (0.0%) to 0 of 40 parts (0.0%)
   cavity 2: better, 40 of 80 parts (50.0%) to 0 of 40 parts (0.0%)
   cavity 3: too few parts, 0 of 80 parts (0.0%) to no parts
   cavity 4: no clear change, 0 of 80 parts (0.0%) to 0 of 40 parts (0.0%)
   cavity 5: too few parts, no parts to 0 of 40 parts (0.0%)
Strays that don't recur: crack.
