#!/usr/bin/env python3
"""Follows the text that the built program prints, as a library's author would, with Python's
integers. It shares no code with the program, so it also checks the printing, the costs and
the estimate."""
import os
import random
import re
import subprocess
from fractions import Fraction

BASE = 2**64  # Pieces of one word.
DEFAULTS = {
    "--add": 2, "--shift": 2, "--divide": 8, "--multiply": 4, "--buffers": 1, "--budget": 100_000_000
}
COST_OPTIONS = {"+": "--add", "-": "--add", "<<": "--shift", ">>": "--shift", "/": "--divide"}


def ranges_in(text):
    ranges = {}
    pattern = r"^  (\w+) +(2?)n words(?: \+ (\d+) bits?)?( \+ sign)?$"
    for name, doubled, bits, sign in re.findall(pattern, text, re.M):
        limit = (BASE * BASE if doubled else BASE) << int(bits or 0)
        ranges[name] = (-limit if sign else 0, limit)
    return ranges


def result_of(first, operator, second, buffers):
    left = buffers[first]
    right = int(second) if second.isdigit() else buffers[second]
    if operator in (">>", "/"):
        quotient, remainder = divmod(left, 2**right if operator == ">>" else right)
        assert remainder == 0, f"{first} {operator} {second} leaves a remainder"
        return quotient
    if operator == "<<":
        return left << right
    return {"+": left + right, "-": left - right, "*": left * right}[operator]


def value_at(point, pieces):
    if point == "inf":
        return pieces[-1]
    x = Fraction(point)
    return sum(piece * x**i for i, piece in enumerate(pieces)) * x.denominator ** (len(pieces) - 1)


def follow(steps, ranges, answer, a, b):
    buffers = {f"a{i}": piece for i, piece in enumerate(a)}
    buffers.update({f"b{i}": piece for i, piece in enumerate(b)})
    for target, first, operator, second, point in steps:
        buffers[target] = result_of(first, operator, second, buffers)
        low, high = ranges[target]
        assert low <= buffers[target] < high, f"{target} exceeds its width"
        if point:
            assert buffers[target] == value_at(point, a) * value_at(point, b)
    product = sum(buffers[name] * BASE**power for power, name in enumerate(answer))
    assert product == value_at(BASE, a) * value_at(BASE, b), "the product is wrong"


def cost_by_recipe(steps, ranges, answer, options, n):
    def words_in(name):
        return n if ranges.get(name, (0, BASE)) == (0, BASE) else n + 1

    cost = len(answer) * (2 * n + 1) * int(options["--add"])
    for target, first, operator, second, _ in steps:
        if operator == "*":
            cost += words_in(first) * words_in(second) * int(options["--multiply"])
        else:
            cost += (2 * n + 1 if target[0] in "wt" else n + 1) * int(options[COST_OPTIONS[operator]])
    return cost


def numbers_in(pattern, text):
    return [int(number) for number in re.search(pattern, text).groups()]


def check_estimate(text, left, right, by_recipe, by_schoolbook):
    plain, square, linear, fixed = numbers_in(
        r"Schoolbook costs (\d+)n\^2, and the recipe (\d+)n\^2 \+ (\d+)n \+ (\d+)\.", text
    )
    start, *operands = numbers_in(r"wins from n = (\d+), which is operands of (\d+) x (\d+) ", text)
    assert operands == [left * start, right * start]
    for n in {*range(1, 300), max(start - 1, 1), start, start + 1, 10**12}:
        assert (plain * n * n, square * n * n + linear * n + fixed) == (by_schoolbook(n), by_recipe(n))
        assert (by_recipe(n) < by_schoolbook(n)) == (n >= start), f"the crossover is wrong at {n}"

    heading, *rows = [line.split() for line in text.split("\n\n")[-1].splitlines()]
    assert heading == ["n", "words", "schoolbook", "recipe", "speedup"]
    assert [int(row[0]) for row in rows] == [2, 4, 8, 16, 32, 64, 128, 256]
    for row in rows:
        n = int(row[0])
        assert row[1:-1] == f"{left * n} x {right * n} {by_schoolbook(n)} {by_recipe(n)}".split()
        speedup = Fraction(by_schoolbook(n), by_recipe(n))
        assert abs(Fraction(row[-1].removesuffix("x")) - speedup) <= Fraction(1, 200)


def check(command, at_most=None):
    print(command, flush=True)
    words = command.split()
    options = {**DEFAULTS, **dict(zip(words[2::2], words[3::2]))}
    text = subprocess.check_output([os.environ["PROGRAM"], *words], text=True)
    steps = re.findall(r"^  (\w+) = (\w+) (\S+) (\w+)(?: +# at (\S+))?$", text, re.M)
    answer = re.findall(r"w\d+", re.search(r"^  a\*b = (.*)", text, re.M)[1])
    ranges = ranges_in(text)

    rng = random.Random(command)
    for _ in range(60):
        a, b = (
            [rng.choice([0, BASE - 1, BASE - 1, rng.randrange(BASE)]) for _ in range(int(count))]
            for count in words[:2]
        )
        follow(steps, ranges, answer, a, b)

    cost = sum(
        int(options[COST_OPTIONS[operator]]) * (2 if target[0] in "wt" else 1)
        for target, _, operator, _, point in steps
        if not point
    )
    assert f"The winner costs {cost}n " in text
    assert all(cost < int(other) for other in re.findall(r"cheapest found costs (\d+)n", text))
    assert at_most is None or cost <= at_most, f"the search has got worse, at {cost}n"
    assert sum(name[0] == "t" for name in ranges) <= int(options["--buffers"])
    assert int(re.search(r"Tried ([\d,]+)", text)[1].replace(",", "")) <= int(options["--budget"])

    left, right = map(int, words[:2])
    points = [step[4] for step in steps if step[4]]
    assert text.startswith(f"Toom-Cook recipe for {left} x {right} pieces, at {','.join(points)}\n")
    if "--points" in options:
        for listed in re.findall(r", at (\S+?)\.?$", text, re.M):
            assert set(listed.split(",")) <= set(options["--points"].split(","))

    check_estimate(
        text,
        left,
        right,
        lambda n: cost_by_recipe(steps, ranges, answer, options, n),
        lambda n: left * n * right * n * int(options["--multiply"]),
    )


check("2 2 --budget 0", at_most=12)
check("3 3", at_most=88)
check("4 4", at_most=228)
check("4 4 --buffers 0 --budget 2000000")
check("2 5 --shift 50 --add 1 --budget 1000000")
check("4 3 --add 0 --shift 0 --divide 0 --budget 100000")
check("4 4 --points 2/3,3/2,-2/3,3/5,5/7,-7/2,1/3,-5 --buffers 3 --budget 1000000")
check("5 5 --points 0,1,2,3,4,5,6,7,8 --buffers 0 --budget 1000000")
check("8 8 --buffers 4", at_most=1700)

# Costs that all differ, a crossover far past the table, and one at its very start.
check("4 3 --add 3 --shift 5 --divide 31 --multiply 7 --budget 100000")
check("3 3 --add 1000000 --shift 1000000 --divide 1000000 --multiply 1 --budget 100000")
check("3 3 --add 0 --shift 0 --divide 0 --multiply 1000000 --budget 100000")

# For each number of products, a default run has to come within 2% of these costs.
BENCHMARKS = [12, 30, 88, 138, 228, 294, 424, 526, 680, 782, 1176, 1410, 1572, 1778]
for products, benchmark in enumerate(BENCHMARKS, start=3):
    check(f"{products // 2 + 1} {(products + 1) // 2}", at_most=benchmark * 1.02)

check("9 9", at_most=3300)
check("10 9", at_most=3800)
check("10 10")
check("10 10 --buffers 4")

# The most points that the default candidates can handle.
check("10 9 --budget 1000000")
check("2 17 --budget 0")
