#!/usr/bin/env python3
"""Checks that the built program, $PROGRAM, is quick to give the values that README.md says it is."""
import itertools
import math
import random
import resource

from chartab import name_of, number

# Processor time, which a busy machine doesn't add to. The slowest case needs about a tenth of it.
MAX_SECONDS = 20


def limit_time():
    resource.setrlimit(resource.RLIMIT_CPU, (MAX_SECONDS, MAX_SECONDS))


def value(shape, cycles):
    return number("value", name_of(shape), name_of(cycles), preexec_fn=limit_time)


def transpose(shape):
    return [sum(line > column for line in shape) for column in range(shape[0])]


def draw_partition(rng, n, count):
    cuts = [0, *sorted(rng.sample(range(1, n), count - 1)), n]
    return sorted((b - a for a, b in zip(cuts, cuts[1:])), reverse=True)


def dimension(shape):
    """Frobenius's formula, which uses neither strips nor hooks. It's slow for many lines."""
    beads = [part + i for i, part in enumerate(reversed(shape))]
    gaps = math.prod(b - a for a, b in itertools.combinations(beads, 2))
    return math.factorial(sum(shape)) * gaps // math.prod(map(math.factorial, beads))


def expect_dimension(shape, expected):
    assert value(shape, [1] * sum(shape)) == expected, name_of(shape)


def check_known_dimensions():
    expect_dimension([32765, 2], 32767 * 32764 // 2)
    expect_dimension([2] * 2 + [1] * 4996, 5000 * 4997 // 2)
    expect_dimension([500] * 2, math.comb(1000, 500) // 501)
    expect_dimension([250] * 4, dimension([250] * 4))
    expect_dimension([16383] * 2, math.comb(32766, 16383) // 16384)
    expect_dimension([3000] + [1] * 3000, math.comb(5999, 3000))
    expect_dimension(range(20, 0, -1), dimension(range(20, 0, -1)))


def check_any_dimension(rng):
    """Rows of any build are quick on the identity, at the largest size."""
    n = 32767
    for lines in [1, 2, 3, 7, 20]:
        shape = draw_partition(rng, n, lines)
        expected = dimension(shape)
        expect_dimension(shape, expected)
        expect_dimension(transpose(shape), expected)

    leg = rng.randrange(n)
    expect_dimension([n - leg] + [1] * leg, math.comb(n - 1, leg))
    expect_dimension([181] * 181, dimension([181] * 181))


def check_two_columns():
    # Frobenius's formula for a swap.
    assert value([2] * 3000, [2] + [1] * 5998) * 5999 == -dimension([3000] * 2) * 2998
    assert value([2] * 300 + [1] * 7, [2] + [1] * 605) == int(
        "-21345296822104808683451413393356679636257833924276558319932656617418935904107317438127338"
        "4305333129501362430897090515043581882187624851672156530874991043193422711496114129228442616"
    )


def timed_value(shape, cycles):
    before = resource.getrusage(resource.RUSAGE_CHILDREN).ru_utime
    found = value(shape, cycles)
    return found, resource.getrusage(resource.RUSAGE_CHILDREN).ru_utime - before


def check_few_columns(rng):
    """A row with few columns takes about as long as its transpose, on any class."""
    for columns, n in [(2, 4000), (3, 900), (4, 300), (6, 150)]:
        for longest in [2, 3, 40]:
            wide = draw_partition(rng, n, columns)
            moved = sorted((rng.randint(2, longest) for _ in range(n // 3 // longest)), reverse=True)
            cycles = moved + [1] * (n - sum(moved))
            wide_value, wide_seconds = timed_value(wide, cycles)
            tall_value, tall_seconds = timed_value(transpose(wide), cycles)
            assert tall_value == (-1) ** (n - len(cycles)) * wide_value
            assert tall_seconds < 3 * wide_seconds + 1, (wide, tall_seconds, wide_seconds)


check_known_dimensions()
check_any_dimension(random.Random(1))
check_two_columns()
check_few_columns(random.Random(2))
