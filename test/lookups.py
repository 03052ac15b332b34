#!/usr/bin/env python3
"""Checks what the built program, $PROGRAM, looks up at sizes whose tables are too large to make.

An argument is the size of the rows, columns and multiplicities to try, from 40 up.
"""
import functools
import math
import sys

from chartab import cells, number, parts_of


def model(shape, cycles):
    """A value, found on an abacus. It takes the shortest cycle first, unlike the program."""
    lengths = parts_of(cycles)[::-1]

    @functools.cache
    def value(beads, done):
        if done == len(lengths):
            return 1
        length = lengths[done]
        return sum(
            (-1) ** sum(bead - length < other < bead for other in beads)
            * value(beads - {bead} | {bead - length}, done + 1)
            for bead in beads
            if bead >= length and bead - length not in beads
        )

    return value(frozenset(part + i for i, part in enumerate(parts_of(shape)[::-1])), 0)


# These try the rule on long rows, and are known without strips. Large dimensions come from the hook
# length formula instead, and are in quick_values.py.
def check_thin_values():
    assert number("value", "1^32767", "2,1^32765") == -1
    assert number("value", "32765,2", "2,1^32765") == 32765 * 32762 // 2 + 1
    assert number("value", "2^2,1^4996", "2,1^4998") == -(4998 * 4995 // 2 + 1)
    assert number("value", "500,500", "2,1^998") * 999 == math.comb(1000, 500) // 501 * 498


def check_wide_value():
    shape, cycles = "15,10,8,6,5,4,3,2^2,1^5", "7,4^2,3,2^5,1^32"
    assert number("value", shape, cycles) == model(shape, cycles)


def looked_up(command, name, listing):
    _, *lines = cells(command, name)
    assert [label for label, _, _ in lines] == listing
    return [int(value) for _, value, _ in lines], [int(last) for _, _, last in lines]


def check_lookups(n):
    listing = [name for [name] in cells("partitions", str(n))]
    shape, other, swap = f"{n - 29},8,6,4,3,2^2,1^4", f"{n - 16},5,4,3,2,1^2", f"2,1^{n - 2}"

    # Frobenius's formula gives the whole column of a swap.
    column, dimensions = looked_up("column", swap, listing)
    for name, value, dimension in zip(listing, column, dimensions):
        lines = enumerate(parts_of(name))
        content = sum(length * (length - 1) // 2 - line * length for line, length in lines)
        assert value * math.comb(n, 2) == dimension * content

    # The program checks a row against itself, so this checks it against another, and the column.
    row, sizes = looked_up("row", shape, listing)
    other_row, _ = looked_up("row", other, listing)
    assert sum(sizes) == math.factorial(n)
    assert sum(size * a * b for size, a, b in zip(sizes, row, other_row)) == 0
    assert row[listing.index(swap)] == column[listing.index(shape)]
    for at in range(0, len(listing), len(listing) // 10):
        assert row[at] == model(shape, listing[at])

    total = sum(size * a * a * b for size, a, b in zip(sizes, row, other_row))
    assert number("multiplicity", other, "in", shape, shape) * math.factorial(n) == total


if sys.argv[1:]:
    check_lookups(int(sys.argv[1]))
else:
    check_thin_values()
    check_wide_value()
    check_lookups(40)
    assert number("multiplicity", "37,2,1", "in", "37,2,1", "37,2,1") == 9
