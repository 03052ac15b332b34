#!/usr/bin/env python3
"""Works out what the built program, $PROGRAM, should print for check and for huge products."""
import math

from chartab import cells, output


def summary(version, what, wrong, total, place):
    first = f", first {place} {wrong[0]}" if wrong else ""
    return f"{version} {what}: {len(wrong)} of {total} wrong{first}"


def audit(version, rows, exact_rows, sizes, order):
    shapes = list(rows)
    dimensions = [shape for shape in shapes if rows[shape][-1] != exact_rows[shape][-1]]
    pairs = [(a, b) for at, a in enumerate(shapes) for b in shapes[at:]]
    products = [
        f"{a} and {b}"
        for a, b in pairs
        if sum(size * x * y for size, x, y in zip(sizes, rows[a], rows[b])) != order * (a == b)
    ]
    return [
        summary(version, "dimensions", dimensions, len(shapes), "in row"),
        summary(version, "inner products", products, len(pairs), "between rows"),
    ]


# The old module's values are the exact ones in 16 bits, as the overflow reports show.
for n in range(13, 18):
    _, (_, *sizes), *lines = cells("table", str(n))
    sizes = [int(size) for size in sizes]
    exact = {shape: [int(entry) for entry in entries] for shape, *entries in lines}
    old = {shape: [(x + 32768) % 65536 - 32768 for x in row] for shape, row in exact.items()}
    order = math.factorial(n)
    expected = audit("old", old, exact, sizes, order) + audit("exact", exact, exact, sizes, order)
    assert output("check", str(n)).splitlines() == expected, n

# The row 2,1 is -1, 0, 2. These multiplicities have over 6,000 digits, and all must be printed.
power = 20_000
outer, middle = str((2**power + 2) // 6), str((2**power - 1) // 3)
assert cells("product", *["2,1"] * power)[1:] == [
    ["3", outer, "1"],
    ["2,1", middle, "2"],
    ["1^3", outer, "1"],
]

# One value with nearly as many digits as Linux allows in an argument, and a negative one beside it.
# Any values that are multiples of 6 and small beside the identity's make a character of 3.
cycle, swap, identity = -6 * 7**6_000, 6 * 11**5_000, 6 * 3**240_000
given = f"{cycle},{swap},{identity}"
assert cells("product", "3", "--values", given)[1:] == [
    ["3", str((2 * cycle + 3 * swap + identity) // 6), "1"],
    ["2,1", str((identity - cycle) // 3), "2"],
    ["1^3", str((2 * cycle - 3 * swap + identity) // 6), "1"],
]

# Thousands of lists give the same as naming their row that often.
assert output("product", "3", *["--values", "-1,0,2"] * power) == output("product", *["2,1"] * power)
