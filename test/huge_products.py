#!/usr/bin/env python3
"""Checks what the built program, $PROGRAM, prints for products of huge values or many factors."""
from chartab import cells, output

POWER = 20_000


# The row 2,1 is -1, 0, 2. These multiplicities have over 6,000 digits, and all must be printed.
def check_many_rows():
    outer, middle = str((2**POWER + 2) // 6), str((2**POWER - 1) // 3)
    assert cells("product", *["2,1"] * POWER)[1:] == [
        ["3", outer, "1"],
        ["2,1", middle, "2"],
        ["1^3", outer, "1"],
    ]


# One value with nearly as many digits as Linux allows in an argument, and a negative one beside it.
# Any values that are multiples of 6 and small beside the identity's make a character of 3.
def check_longest_value():
    cycle, swap, identity = -6 * 7**6_000, 6 * 11**5_000, 6 * 3**240_000
    assert cells("product", "3", "--values", f"{cycle},{swap},{identity}")[1:] == [
        ["3", str((2 * cycle + 3 * swap + identity) // 6), "1"],
        ["2,1", str((identity - cycle) // 3), "2"],
        ["1^3", str((2 * cycle - 3 * swap + identity) // 6), "1"],
    ]


# Thousands of lists give the same as naming their row that often.
def check_many_lists():
    by_values = output("product", "3", *["--values", "-1,0,2"] * POWER)
    assert by_values == output("product", *["2,1"] * POWER)


check_many_rows()
check_longest_value()
check_many_lists()
