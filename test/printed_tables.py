#!/usr/bin/env python3
"""Reads what the built program, $PROGRAM, prints for 23, and checks it in Python's own integers.

At 23 the group's order needs 75 bits, and many classes besides the identity overflow a short.
"""
import math
import os
import subprocess

N = 23


def run(*arguments):
    output = subprocess.check_output([os.environ["PROGRAM"], *arguments], text=True)
    return [line.split() for line in output.splitlines()]


def dot(a, b):
    return sum(x * y for x, y in zip(a, b, strict=True))


def wrapped(value):
    return (value + 32768) % 65536 - 32768


(_, *classes), (_, *sizes), *lines = run("table", str(N))
rows = {shape: [int(entry) for entry in entries] for shape, *entries in lines}
assert len(classes) == 1255 and list(rows) == classes

# The program checks the rows, so this checks the columns.
columns = list(zip(*rows.values(), strict=True))
for column, size in zip(columns, sizes, strict=True):
    assert dot(column, column) * int(size) == math.factorial(N)
for column in columns[:-1]:
    assert dot(column, columns[-1]) == 0

# The two versions share no code for the rule, so this also compares every entry of each.
expected = [
    [shape, cycles, str(entry), str(wrapped(entry)), str((entry - wrapped(entry)) // 65536)]
    for shape, row in rows.items()
    for cycles, entry in zip(classes, row)
    if entry != wrapped(entry)
]
assert run("overflows", str(N))[2:] == expected

factors = ["7,5,4,3,2,1^2", "8,6,4,3,2", "12,1^11"]
terms = run("product", *factors)[1:]
multiplicities = [int(multiplicity) for _, multiplicity, _ in terms]
assert min(multiplicities) > 0
for column in range(len(classes)):
    values = [rows[shape][column] for shape, _, _ in terms]
    assert dot(multiplicities, values) == math.prod(rows[shape][column] for shape in factors)
