#!/usr/bin/env python3
"""Reads what the built program, $PROGRAM, prints for large tables, and checks it in Python's own
integers. Any arguments are the sizes to try, from 23 up.

At 23 the group's order needs 75 bits, and many classes besides the identity overflow a short.
"""
import math
import sys

from chartab import cells, parts_of


def dot(a, b):
    return sum(x * y for x, y in zip(a, b, strict=True))


def wrapped(value):
    return (value + 32768) % 65536 - 32768


def partitions(total, largest):
    if total == 0:
        return [[]]
    firsts = range(min(total, largest), 0, -1)
    return [[first, *rest] for first in firsts for rest in partitions(total - first, first)]


def hook_values(cycles):
    """The values of the shapes n, then n-1,1, then n-2,1^2 and so on, found with no strips.

    They're the coefficients of the product of 1 - (-t)^length over the cycles, divided by 1 + t.
    """
    values = [(-1) ** power for power in range(sum(cycles))]
    for length in cycles:
        shifted = [0] * length + values
        values = [value - (-1) ** length * lower for value, lower in zip(values, shifted)]
    return values


def checked_table(n):
    (_, *classes), (_, *sizes), *lines = cells("table", str(n))
    rows = {shape: [int(entry) for entry in entries] for shape, *entries in lines}
    assert [parts_of(name) for name in classes] == partitions(n, n) and list(rows) == classes

    # The program checks the rows, so this checks the columns.
    columns = list(zip(*rows.values(), strict=True))
    for column, size in zip(columns, sizes, strict=True):
        assert dot(column, column) * int(size) == math.factorial(n)
    for column in columns[:-1]:
        assert dot(column, columns[-1]) == 0

    # Orthogonality can't see a column that's negated or out of place, but the hooks' rows can.
    hooks = [row for shape, row in rows.items() if set(parts_of(shape)[1:]) <= {1}]
    for column, cycles in enumerate(classes):
        assert [row[column] for row in hooks] == hook_values(parts_of(cycles))

    # Nor can it tell a row from its transpose's. Frobenius's value on a swap changes sign with it.
    swap = classes.index(f"2,1^{n - 2}")
    for shape, row in rows.items():
        lines = enumerate(parts_of(shape))
        content = sum(box - line for line, length in lines for box in range(length))
        assert row[swap] * math.comb(n, 2) == row[-1] * content

    return classes, rows


# The two versions share no code for the rule, so this also compares every entry of each.
def check_overflows(n, classes, rows):
    expected = [
        [shape, cycles, str(entry), str(wrapped(entry)), str((entry - wrapped(entry)) // 65536)]
        for shape, row in rows.items()
        for cycles, entry in zip(classes, row)
        if entry != wrapped(entry)
    ]
    summary, _, *lines = cells("overflows", str(n))
    assert " ".join(summary) == f"old entries: {len(expected)} of {len(classes) ** 2} wrong"
    assert lines == expected


def check_product(n, classes, rows):
    factors = [f"{n - 16},5,4,3,2,1^2", f"{n - 15},6,4,3,2", f"{n - 11},1^11"]
    terms = cells("product", *factors)[1:]
    multiplicities = [int(multiplicity) for _, multiplicity, _ in terms]
    assert min(multiplicities) > 0
    assert all(int(dimension) == rows[shape][-1] for shape, _, dimension in terms)
    for column in range(len(classes)):
        values = [rows[shape][column] for shape, _, _ in terms]
        assert dot(multiplicities, values) == math.prod(rows[shape][column] for shape in factors)


# Counts the pairs of objects that each permutation leaves in place. By Young's rule, they're the sum
# of three rows.
def check_given_values(n, classes, rows):
    cycle_lists = [parts_of(cycles) for cycles in classes]
    pairs = [math.comb(cycles.count(1), 2) + cycles.count(2) for cycles in cycle_lists]
    terms = cells("product", str(n), "--values", ",".join(map(str, pairs)))[1:]
    shapes = [f"{n}", f"{n - 1},1", f"{n - 2},2"]
    assert terms == [[shape, "1", str(rows[shape][-1])] for shape in shapes]


def check_commands(n):
    classes, rows = checked_table(n)
    check_overflows(n, classes, rows)
    check_product(n, classes, rows)
    check_given_values(n, classes, rows)


if sys.argv[1:]:
    for n in sys.argv[1:]:
        check_commands(int(n))
else:
    check_commands(23)
    checked_table(24)  # Its other commands are left to slow/.
