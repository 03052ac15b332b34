#!/bin/sh
# Checks what the built program, $PROGRAM, prints for 24 to 27. It takes about seven minutes.
exec "$(dirname "$0")/../test/printed_tables.py" 24 25 26 27
