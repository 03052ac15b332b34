#!/bin/sh
# Tells the built program, $PROGRAM, that it has little memory, and checks what it refuses to start.
# STET_MEMORY only changes the limit that it reads, so nothing here runs out of memory.
set -eu
failed=0

expect_refused() {
  megabytes=$1 command=$2 n=$3 code=0
  tables="the table"
  if [ "$command" = overflows ]; then tables="the old and the exact table"; fi

  STET_MEMORY=${megabytes}M "$PROGRAM" "$command" "$n" > out 2> err || code=$?
  expected="1 chartab: $tables of $n wouldn't fit in this machine's memory"
  if [ "$code $(cat out err)" != "$expected" ]; then
    echo "$command $n wasn't refused in $megabytes MB, and exited with $code"
    failed=1
  fi
}

expect_answered() {
  STET_MEMORY=${1}M "$PROGRAM" "$2" "$3" > out || { echo "$2 $3 failed in $1 MB"; failed=1; }
}

# There's room for the exact table, but not for the old one beside it.
expect_refused 300 overflows 25

# The most memory that each command was seen to use, in MB. Measure these again by hand if you
# change what a command keeps. A command that's far from fitting is refused, and one that fits isn't.
while read -r command n peak; do
  expect_refused $((peak * 6 / 10)) "$command" "$n"
  if [ "$n" = 22 ]; then expect_answered "$peak" "$command" "$n"; fi
done <<PEAKS
table      22   76
table      24  206
table      25  285
check      22   89
check      24  236
check      25  323
overflows  22  129
overflows  24  337
overflows  25  484
product    22   76
product    24  207
product    25  285
PEAKS

# The same for lookups. These are among the rows and columns that take the least.
while read -r peak kind n arguments; do
  code=0
  STET_MEMORY=$((peak * 6 / 10))M "$PROGRAM" $arguments > out 2> err || code=$?
  expected="1 chartab: a $kind of $n wouldn't fit in this machine's memory"
  [ "$code $(cat out err)" = "$expected" ] || { echo "$arguments wasn't refused"; failed=1; }
  STET_MEMORY=${peak}M "$PROGRAM" $arguments > out || { echo "$arguments failed"; failed=1; }
done <<PEAKS
32  row     45  row 9,8,7,6,5,4,3,2,1
80  column  52  column 52
44  row     45  multiplicity 45 in 45
PEAKS

# A value is never refused.
STET_MEMORY=16M "$PROGRAM" value 199,1 1^200 > out || { echo "a value was refused"; failed=1; }

exit $failed
