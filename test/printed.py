#!/usr/bin/env python3
"""Follows the text that the built program prints, as a library's author would, with Python's
integers. It shares no code with the program, so it also checks the printing and the costs."""
import os
import random
import re
import subprocess
from fractions import Fraction

BASE = 2**64  # Pieces of one word.
DEFAULTS = {"--add": 2, "--shift": 2, "--divide": 8, "--buffers": 1, "--budget": 20_000_000}
COST_OPTIONS = {"+": "--add", "-": "--add", "<<": "--shift", ">>": "--shift", "/": "--divide"}


def ranges_in(text):
    ranges = {}
    pattern = r"^  (\w+) +(2?)n words(?: \+ (\d+) bits?)?( \+ sign)?$"
    for name, doubled, bits, sign in re.findall(pattern, text, re.M):
        limit = (BASE * BASE if doubled else BASE) << int(bits or 0)
        ranges[name] = (-limit if sign else 0, limit)
    return ranges


def result_of(first, operator, second, buffers):
    left = buffers[first]
    right = int(second) if second.isdigit() else buffers[second]
    if operator in (">>", "/"):
        quotient, remainder = divmod(left, 2**right if operator == ">>" else right)
        assert remainder == 0, f"{first} {operator} {second} leaves a remainder"
        return quotient
    if operator == "<<":
        return left << right
    return {"+": left + right, "-": left - right, "*": left * right}[operator]


def value_at(point, pieces):
    if point == "inf":
        return pieces[-1]
    x = Fraction(point)
    return sum(piece * x**i for i, piece in enumerate(pieces)) * x.denominator ** (len(pieces) - 1)


def follow(steps, ranges, answer, a, b):
    buffers = {f"a{i}": piece for i, piece in enumerate(a)}
    buffers.update({f"b{i}": piece for i, piece in enumerate(b)})
    for target, first, operator, second, point in steps:
        buffers[target] = result_of(first, operator, second, buffers)
        low, high = ranges[target]
        assert low <= buffers[target] < high, f"{target} exceeds its width"
        if point:
            assert buffers[target] == value_at(point, a) * value_at(point, b)
    product = sum(buffers[name] * BASE**power for power, name in enumerate(answer))
    assert product == value_at(BASE, a) * value_at(BASE, b), "the product is wrong"


def check(command, at_most=None):
    print(command, flush=True)
    words = command.split()
    options = {**DEFAULTS, **dict(zip(words[2::2], words[3::2]))}
    text = subprocess.check_output([os.environ["PROGRAM"], *words], text=True)
    steps = re.findall(r"^  (\w+) = (\w+) (\S+) (\w+)(?: +# at (\S+))?$", text, re.M)
    answer = re.findall(r"w\d+", re.search(r"^  a\*b = (.*)", text, re.M)[1])
    ranges = ranges_in(text)

    rng = random.Random(command)
    for _ in range(60):
        a, b = (
            [rng.choice([0, BASE - 1, BASE - 1, rng.randrange(BASE)]) for _ in range(int(count))]
            for count in words[:2]
        )
        follow(steps, ranges, answer, a, b)

    cost = sum(
        int(options[COST_OPTIONS[operator]]) * (2 if target[0] in "wt" else 1)
        for target, _, operator, _, point in steps
        if not point
    )
    assert f"The winner costs {cost}n " in text
    assert all(cost < int(other) for other in re.findall(r"cheapest found costs (\d+)n", text))
    assert at_most is None or cost <= at_most, f"the search has got worse, at {cost}n"
    assert sum(name[0] == "t" for name in ranges) <= int(options["--buffers"])
    assert int(re.search(r"Tried ([\d,]+)", text)[1].replace(",", "")) <= int(options["--budget"])
    if "--points" in options:
        assert {step[4] for step in steps if step[4]} <= set(options["--points"].split(","))


check("2 2 --budget 0", at_most=12)
check("3 3", at_most=88)
check("4 4", at_most=228)
check("4 4 --buffers 0 --budget 2000000")
check("2 5 --shift 50 --add 1 --budget 1000000")
check("4 3 --add 0 --shift 0 --divide 0 --budget 100000")
check("4 4 --points 2/3,3/2,-2/3,3/5,5/7,-7/2,1/3,-5 --buffers 3 --budget 1000000")
check("5 5 --points 0,1,2,3,4,5,6,7,8 --buffers 0 --budget 1000000")
check("8 8 --buffers 4", at_most=1700)

# The most points that the default candidates can handle.
check("10 9 --budget 1000000")
check("2 17 --budget 0")
