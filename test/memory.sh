#!/bin/sh
# Checks what the built program, $PROGRAM, refuses to start for lack of memory.
# STET_MEMORY only changes the limit that it reads, so nothing here runs out of memory.
set -eu
failed=0

# The first argument is a number of megabytes, or `all` for what the machine has.
run_with() (
  if [ "$1" != all ]; then export STET_MEMORY="${1}M"; fi
  shift
  "$PROGRAM" "$@" > out 2> err
)

# Takes the memory, the N that the message should give, and then the command line.
expect_refused() {
  memory=$1 degree=$2 code=0
  shift 2
  case $1 in
    table | check | product) contents="the table" ;;
    overflows) contents="the old and the exact table" ;;
    row | multiplicity) contents="a row" ;;
    column) contents="a column" ;;
  esac

  run_with "$memory" "$@" || code=$?
  expected="1 chartab: $contents of $degree wouldn't fit in this machine's memory"
  if [ "$code $(cat out err)" != "$expected" ]; then
    echo "$* wasn't refused with memory $memory, and exited with $code"
    failed=1
  fi
}

expect_answered() {
  memory=$1
  shift
  run_with "$memory" "$@" || { echo "$* failed with memory $memory: $(cat err)"; failed=1; }
}

# These are too large for any machine.
for command in table check overflows product; do
  expect_refused all 32767 $command 32767
done
expect_refused all 200 row 199,1
expect_refused all 32767 multiplicity 32767 in 1^32767
expect_refused all 32767 column 1^32767

# There's room for the exact table, but not for the old one beside it.
expect_refused 300 25 overflows 25

# The most memory that each command was seen to use, in MB. Measure these again by hand if you
# change what a command keeps. A command that's far from fitting is refused, and one that fits isn't.
while read -r command n peak; do
  expect_refused $((peak * 6 / 10)) "$n" "$command" "$n"
  if [ "$n" = 22 ]; then expect_answered "$peak" "$command" "$n"; fi
done <<PEAKS
table      22   76
table      24  206
table      25  285
check      22   89
check      24  236
check      25  323
overflows  22  129
overflows  24  337
overflows  25  484
product    22   76
product    24  207
product    25  285
PEAKS

# The same for lookups. These are among the rows and columns that take the least.
while read -r peak n arguments; do
  expect_refused $((peak * 6 / 10)) "$n" $arguments
  expect_answered "$peak" $arguments
done <<PEAKS
32  45  row 9,8,7,6,5,4,3,2,1
80  52  column 52
44  45  multiplicity 45 in 45
PEAKS

# A value is never refused.
expect_answered 16 value 199,1 1^200

exit $failed
