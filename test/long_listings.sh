#!/bin/sh
# Checks what the built program, $PROGRAM, lists at sizes that the tests in src/ don't reach.
set -eu

expect_equal() {
  [ "$1" = "$2" ] || { echo "expected '$2', but got '$1'"; exit 1; }
}

"$PROGRAM" partitions 45 > listing
expect_equal "$(sort -u listing | grep -c .)" 89134
expect_equal "$(tail -n 1 listing)" '1^45'

# The longest listing could never finish, but it starts at once.
expect_equal "$("$PROGRAM" partitions 32767 | head -n 3 | tail -n 1)" '32765,2'
