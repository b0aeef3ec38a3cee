#!/usr/bin/env python3
"""Runs one command line at several buffer limits, as a library's author would, to see what each
temporary buys. These runs are too long for the simulated machine."""
import math

from toom import cost_of


def check_limits(arguments):
    costs = [cost_of(f"{arguments} --buffers {limit}") for limit in range(5)]
    assert costs == sorted(costs, reverse=True), f"{arguments}: with 0 to 4 buffers, {costs}"


check_limits("10 10")
check_limits("7 7")
check_limits("6 6")
assert cost_of("10 10") < math.inf
