#!/bin/sh
# Runs the built program, $PROGRAM, at sizes that the tests in src/ don't reach.
set -eu

expect_equal() {
  [ "$1" = "$2" ] || { echo "expected '$2', but got '$1'"; exit 1; }
}

"$PROGRAM" partitions 45 > listing
expect_equal "$(sort -u listing | grep -c .)" 89134
expect_equal "$(tail -n 1 listing)" '1^45'

# The longest listing could never finish, but it starts at once.
expect_equal "$("$PROGRAM" partitions 32767 | head -n 3 | tail -n 1)" '32765,2'

for command in table check overflows product; do
  code=0 tables="the table"
  if [ $command = overflows ]; then tables="the old and the exact table"; fi
  "$PROGRAM" $command 32767 > out 2> err || code=$?
  expect_equal "$code $(cat out err)" "1 chartab: $tables of 32767 wouldn't fit in this machine's memory"
done

expect_no_room() {
  what=$1 code=0
  shift
  "$PROGRAM" "$@" > out 2> err || code=$?
  expect_equal "$code $(cat out err)" "1 chartab: $what wouldn't fit in this machine's memory"
}

expect_no_room "a row of 200" row 199,1
expect_no_room "a row of 32767" multiplicity 32767 in 1^32767
expect_no_room "a column of 32767" column 1^32767

# An answer that couldn't be written isn't a success.
if [ -w /dev/full ]; then
  for command in partitions table check overflows product; do
    code=0
    "$PROGRAM" $command 4 > /dev/full 2> err || code=$?
    expect_equal "$command $code" "$command 1"
  done

  # Nor is any form of help.
  for arguments in --help -h help "help table" "product --help" "multiplicity 3 -h"; do
    code=0
    "$PROGRAM" $arguments > /dev/full 2> err || code=$?
    expect_equal "$arguments $code $(cat err)" \
      "$arguments 1 chartab: \"standard output\": the disk is full"
  done
fi
