#!/bin/sh
# Checks what the built program, $PROGRAM, looks up at 52. It takes about two minutes.
exec "$(dirname "$0")/../test/lookups.py" 52
