#!/usr/bin/env python3
"""Checks that the built program, $PROGRAM, fails if its answer or its help can't be written."""
import os

from chartab import attempt


def check_lost_answers(full_disk):
    for command in ["partitions", "table", "check", "overflows", "product"]:
        result = attempt(command, "4", stdout=full_disk)
        assert result.returncode == 1, result


def check_lost_help(full_disk):
    for arguments in ["--help", "-h", "help", "help table", "product --help", "multiplicity 3 -h"]:
        result = attempt(*arguments.split(), stdout=full_disk)
        assert result.returncode == 1, result
        assert result.stderr == 'chartab: "standard output": the disk is full\n', result


if os.access("/dev/full", os.W_OK):
    with open("/dev/full", "w") as full_disk:
        check_lost_answers(full_disk)
        check_lost_help(full_disk)
