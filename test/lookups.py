#!/usr/bin/env python3
"""Checks what the built program, $PROGRAM, looks up at sizes whose tables are too large to make."""
import math
import os
import subprocess


def run(*arguments, seconds=60):
    output = subprocess.check_output([os.environ["PROGRAM"], *arguments], text=True, timeout=seconds)
    return [line.split() for line in output.splitlines()]


def number(*arguments):
    [[answer]] = run(*arguments)
    return int(answer)


# These dimensions are known without the hook length formula.
def check_thin_values():
    assert number("value", "32765,2", "1^32767") == 32767 * 32764 // 2
    assert number("value", "2^2,1^4996", "1^5000") == 5000 * 4997 // 2
    assert number("value", "500,500", "1^1000") == math.comb(1000, 500) // 501
    assert number("value", "1^32767", "2,1^32765") == -1


check_thin_values()
