#!/bin/sh
# Tells the built program, $PROGRAM, that it has little memory, and checks what it refuses to start.
# STET_MEMORY only changes the limit that it reads, so nothing here runs out of memory.
set -eu
failed=0

expect_refused() {
  megabytes=$1 command=$2 n=$3 code=0
  tables="the table"
  if [ "$command" = overflows ]; then tables="the old and the exact table"; fi

  STET_MEMORY=${megabytes}M "$PROGRAM" "$command" "$n" > out 2> err || code=$?
  expected="1 chartab: $tables of $n wouldn't fit in this machine's memory"
  if [ "$code $(cat out err)" != "$expected" ]; then
    echo "$command $n wasn't refused in $megabytes MB, and exited with $code"
    failed=1
  fi
}

# There's room for the exact table, but not for the old one beside it.
expect_refused 300 overflows 25

exit $failed
