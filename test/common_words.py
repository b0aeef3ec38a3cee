#!/usr/bin/env python3
"""Default runs at the word sizes that libraries use. The search is a heuristic, so a change that
helps one size can easily hurt another."""
import math
import os
import re
import subprocess

# For each word size, what 3 products and each further number have been found to cost.
BENCHMARKS = {
    8: [12, 30, 88, 138, 228],
    16: [12, 30, 88, 138, 228, 294, 504, 618],
    28: [12, 30, 88, 138, 228, 294, 424, 526, 676, 778, 1412],
    30: [12, 30, 88, 138, 228, 294, 424, 506, 676, 778, 1284, 1712],
    32: [12, 30, 88, 138, 228, 294, 424, 506, 676, 778, 1284, 1792],
    60: [12, 30, 88, 138, 228, 294, 424, 506, 676, 770, 1136, 1338, 1580, 1722, 3176, 3694, 8648],
}


def cost_of(products, bits):
    """The winner's cost. A refusal is dearer than any recipe."""
    arguments = f"{products // 2 + 1} {(products + 1) // 2} --word-bits {bits}"
    run = subprocess.run([os.environ["PROGRAM"], *arguments.split()], capture_output=True, text=True)
    if run.returncode == 1:
        return math.inf
    assert run.returncode == 0, f"{arguments}: {run.stderr}"
    return int(re.search(r"The winner costs (\d+)n", run.stdout)[1])


for bits, benchmarks in BENCHMARKS.items():
    costs = {products: cost_of(products, bits) for products in range(3, 3 + len(benchmarks))}
    for (products, cost), benchmark in zip(costs.items(), benchmarks):
        assert cost <= benchmark * 1.05, f"{products} products cost {cost}n at {bits} bits"

    # A narrower word's recipe fits this one too. Room is only short for the largest shapes.
    for products, cost in list(costs.items())[-2:]:
        for narrower in range(max(bits - 3, 8), bits):
            other = cost_of(products, narrower)
            assert cost <= other * 1.05, f"{products} products: {cost}n at {bits}, {other}n at {narrower}"
