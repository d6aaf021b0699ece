#!/bin/sh
# Runs the built program on made-up inspections, whose causes are known.
set -eu
sheet="$(dirname "$0")/../demo/sheet.py"

# Packs a sheet with these arguments, checks the readers against each other, and prints its report.
report() {
  python3 "$sheet" "$@" | "$PROGRAM" pack - -o maps
  "$PROGRAM" verify maps > verified
  "$PROGRAM" report maps --min-sample 30
}

# Compares the last report's maps with those of a sheet with these arguments, after the repair.
compare() {
  python3 "$sheet" --repaired "$@" | "$PROGRAM" pack - -o repaired
  cat repaired | "$PROGRAM" compare maps - --min-sample 30
}

expect_line() {
  grep -qxF -- "$2" "$1" || { echo "expected '$2' in $1, but got:"; head -20 "$1"; exit 1; }
}

report > held
expect_line held '1. weld line at column 3, rows 4-6: follows every part, whatever its cavity or batch'
expect_line held '== 2. short shot at columns 9-10, row 1: follows cavity 3'
expect_line held '   cavity 3: 41 of 60 parts (68.3%); the rest: 2 of 180 parts (1.1%)'
expect_line held '3. splay in no one spot: follows batch B2'

compare > compared
expect_line compared '2. splay in no one spot: no clear change'
expect_line compared '3. short shot at columns 9-10, row 1: better'
expect_line compared '   cavity 3: better, 41 of 60 parts (68.3%) to 1 of 60 parts (1.7%)'

# Ignoring the weld line's cells leaves the other flaws.
"$PROGRAM" report maps --min-sample 30 --ignore 3,4-6 > ignoring
expect_line ignoring 'Ignoring column 3, rows 4-6.'
expect_line ignoring '1. short shot at columns 9-10, row 1: follows cavity 3'
expect_line ignoring '2. splay in no one spot: follows batch B2'
test "$(grep -c 'weld line' ignoring)" = 0

# Python turned and mirrored these parts, so it checks that the program undoes that the right way.
"$PROGRAM" show maps --upright > undone
python3 "$sheet" --upright | diff - undone
report --upright > upright
diff held upright
compare --upright | diff compared -

# Each cavity has 60 parts.
"$PROGRAM" report maps --min-sample 61 > strict
expect_line strict \
  '2. short shot at columns 9-10, row 1: undecided, too few parts to compare cavity 3 with the rest'

# Many parts and batches, in a file that's far longer than the reader's buffer.
report 100000 24 16 50 > many
expect_line verified 'Both readers agree on 38,400,000 cells in 100,000 maps.'
expect_line many '2. short shot at columns 23-24, rows 1-2: follows cavity 3'
expect_line many '3. splay in no one spot: follows batch B2'
test "$(grep -c 'batch B50' many)" -lt 4
test "$("$PROGRAM" report maps --min-sample 30 --all | grep -c 'batch B50')" = 4
compare 100000 24 16 50 > many_compared
expect_line many_compared '2. short shot at columns 23-24, rows 1-2: better'

# The largest grid.
report 240 255 255 > large
expect_line verified 'Both readers agree on 15,606,000 cells in 240 maps.'
grep -q 'short shot at columns 254-255, .*: follows cavity 3$' large
compare 240 255 255 > large_compared
grep -q 'short shot at columns 254-255, .*: better$' large_compared

# An area for each of its columns but the last ten.
"$PROGRAM" compare maps repaired --min-sample 30 $(seq -f '--ignore=%g,1-255' 245) > large_ignoring
grep -q '^1. short shot at columns 254-255, .*: better$' large_ignoring
test "$(grep -c '^Ignoring' large_ignoring) $(grep -c 'weld line' large_ignoring)" = '245 0'
