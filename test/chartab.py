"""What the scripts share: running the built program, $PROGRAM, and its way of writing partitions."""
import itertools
import os
import subprocess
import sys

# Some answers have more digits than newer versions of Python will convert unasked.
if hasattr(sys, "set_int_max_str_digits"):
    sys.set_int_max_str_digits(0)


def attempt(*arguments, stdout=subprocess.PIPE, **options):
    """Runs a command that may fail. The options are those of subprocess.run."""
    command = [os.environ["PROGRAM"], *arguments]
    return subprocess.run(command, stdout=stdout, stderr=subprocess.PIPE, text=True, **options)


def output(*arguments, **options):
    """What's printed by a command that has to succeed."""
    result = attempt(*arguments, **options)
    assert result.returncode == 0, result
    return result.stdout


def cells(*arguments, **options):
    """The words of each line of the output."""
    return [line.split() for line in output(*arguments, **options).splitlines()]


def number(*arguments, **options):
    [[answer]] = cells(*arguments, **options)
    return int(answer)


def parts_of(name):
    runs = (piece.partition("^") for piece in name.split(","))
    return [int(part) for part, _, count in runs for _ in range(int(count or 1))]


def name_of(parts):
    return ",".join(f"{part}^{len(list(run))}" for part, run in itertools.groupby(parts))
