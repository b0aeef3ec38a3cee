"""Runs the built program, $PROGRAM, for the scripts in this folder."""
import math
import os
import re
import subprocess


def output_of(arguments):
    """What the program prints, or None if it finds no recipe."""
    run = subprocess.run([os.environ["PROGRAM"], *arguments.split()], capture_output=True, text=True)
    assert run.returncode in (0, 1), f"{arguments}: {run.stderr}"
    return run.stdout if run.returncode == 0 else None


def cost_of(arguments):
    """The winner's cost. A refusal is dearer than any recipe."""
    text = output_of(arguments)
    return math.inf if text is None else int(re.search(r"The winner costs (\d+)n", text)[1])


def pieces_for(products):
    """The LEFT and RIGHT that take this many products, and are as near to equal as can be."""
    return f"{products // 2 + 1} {(products + 1) // 2}"
