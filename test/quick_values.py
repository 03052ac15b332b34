#!/usr/bin/env python3
"""Checks that the built program, $PROGRAM, is quick to give the values that README.md says it is."""
import itertools
import math
import os
import resource
import subprocess
import sys

sys.set_int_max_str_digits(0)

# Processor time, which a busy machine doesn't add to. The slowest case needs about a tenth of it.
MAX_SECONDS = 20


def limit_time():
    resource.setrlimit(resource.RLIMIT_CPU, (MAX_SECONDS, MAX_SECONDS))


def name_of(parts):
    return ",".join(f"{part}^{len(list(run))}" for part, run in itertools.groupby(parts))


def value(shape, cycles):
    command = [os.environ["PROGRAM"], "value", name_of(shape), name_of(cycles)]
    return int(subprocess.check_output(command, preexec_fn=limit_time))


def dimension(shape):
    """Frobenius's formula, which uses neither strips nor hooks. It's slow for many lines."""
    beads = [part + i for i, part in enumerate(reversed(shape))]
    gaps = math.prod(b - a for a, b in itertools.combinations(beads, 2))
    return math.factorial(sum(shape)) * gaps // math.prod(map(math.factorial, beads))


def expect_dimension(shape, expected):
    assert value(shape, [1] * sum(shape)) == expected, name_of(shape)


def check_known_dimensions():
    expect_dimension([250] * 4, dimension([250] * 4))
    expect_dimension([16383] * 2, math.comb(32766, 16383) // 16384)
    expect_dimension([3000] + [1] * 3000, math.comb(5999, 3000))
    expect_dimension(range(20, 0, -1), dimension(range(20, 0, -1)))


check_known_dimensions()
