#!/usr/bin/env python3
"""Runs one command line at several buffer limits, as a library's author would, to see what each
temporary buys. These runs are too long for the simulated machine."""
import math
import os
import re
import subprocess


def cost_of(arguments):
    """The winner's cost. A refusal is dearer than any recipe."""
    run = subprocess.run([os.environ["PROGRAM"], *arguments.split()], capture_output=True, text=True)
    if run.returncode == 1:
        return math.inf
    assert run.returncode == 0, f"{arguments}: {run.stderr}"
    return int(re.search(r"The winner costs (\d+)n", run.stdout)[1])


def check_limits(arguments):
    costs = [cost_of(f"{arguments} --buffers {limit}") for limit in range(5)]
    assert costs == sorted(costs, reverse=True), f"{arguments}: with 0 to 4 buffers, {costs}"


check_limits("10 10")
check_limits("7 7")
check_limits("6 6")
assert cost_of("10 10") < math.inf
