#!/usr/bin/env python3
"""Works out what the built program, $PROGRAM, should print for the command `check`."""
import math

from chartab import cells, output


def summary(version, what, wrong, total, place):
    first = f", first {place} {wrong[0]}" if wrong else ""
    return f"{version} {what}: {len(wrong)} of {total} wrong{first}"


def audit(version, rows, exact_rows, sizes, order):
    shapes = list(rows)
    dimensions = [shape for shape in shapes if rows[shape][-1] != exact_rows[shape][-1]]
    pairs = [(a, b) for at, a in enumerate(shapes) for b in shapes[at:]]
    products = [
        f"{a} and {b}"
        for a, b in pairs
        if sum(size * x * y for size, x, y in zip(sizes, rows[a], rows[b])) != order * (a == b)
    ]
    return [
        summary(version, "dimensions", dimensions, len(shapes), "in row"),
        summary(version, "inner products", products, len(pairs), "between rows"),
    ]


# The old module's values are the exact ones in 16 bits, as the overflow reports show.
def check_audits(n):
    _, (_, *sizes), *lines = cells("table", str(n))
    sizes = [int(size) for size in sizes]
    exact = {shape: [int(entry) for entry in entries] for shape, *entries in lines}
    old = {shape: [(x + 32768) % 65536 - 32768 for x in row] for shape, row in exact.items()}
    order = math.factorial(n)
    expected = audit("old", old, exact, sizes, order) + audit("exact", exact, exact, sizes, order)
    assert output("check", str(n)).splitlines() == expected, n


for n in range(13, 18):
    check_audits(n)
