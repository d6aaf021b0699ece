#!/bin/sh
# Runs the built program, $PROGRAM, with its C module, on real files.
set -eu

printf 'part P1 cavity 3 batch B mirrored turned 90\nS.O\n' > sheet
"$PROGRAM" pack sheet -o maps
test "$(od -An -v -tx1 maps | tr -d ' \n')" = 444d010503010201015031334210c0945dc0c6
test "$("$PROGRAM" show maps)" = "$(cat sheet)"
test "$(cat maps maps | "$PROGRAM" verify -)" = 'Both readers agree on 6 cells in 2 maps.'

# A sheet is kept from being overwritten when it comes on standard input, too.
cp sheet kept
status=0
"$PROGRAM" pack - -o kept < kept 2> errors || status=$?
cmp sheet kept
test "$status $(cat errors)" = '1 defectmap: -: --out would overwrite the sheet'
"$PROGRAM" pack - -o from_stdin < sheet
"$PROGRAM" pack - -o from_stdin < sheet
cmp maps from_stdin

# Repacking a file with a damaged map leaves it alone. Each of these 1,920 maps takes up 20 bytes.
seq -f 'part %04g cavity 1 batch B' 1920 | sed 'a\
S.' | "$PROGRAM" pack - -o damaged
printf X | dd of=damaged bs=1 seek=$((433 * 20 + 9)) conv=notrunc 2> errors
cp damaged before
status=0
"$PROGRAM" show damaged 2> errors | "$PROGRAM" pack - -o damaged 2> pack_errors || status=$?
cmp before damaged
test "$status $(cat errors)" = '1 defectmap: damaged: map 434, at byte 8660: its checksum is wrong'

# Output that can't be written is an exit code of 2, for every command.
sed s/P1/P2/ sheet | "$PROGRAM" pack - -o after
for command in 'show maps' 'verify maps' 'report maps -n 1' 'compare maps after -n 1' \
  'pack sheet -o /dev/stdout'; do
  status=0
  "$PROGRAM" $command > /dev/full 2> errors || status=$?
  test "$status $(cat errors)" = '2 defectmap: "standard output": the disk is full' \
    || { echo "$command: exit $status: $(cat errors)"; exit 1; }
done
