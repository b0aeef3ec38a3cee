"""Follows the text that the built program prints, as a library's author would, with Python's
integers. It shares no code with the program, so it also checks the printing, the costs and
the estimate. recipes.py has the command lines that are checked."""
import math
import random
import re
from collections import Counter, namedtuple
from fractions import Fraction

from toom import cost_of, output_of

DEFAULTS = {
    "--add": 2, "--shift": 2, "--divide": 8, "--multiply": 4, "--buffers": 1, "--budget": 100_000_000
}
FUSED_NOUNS = {"--add-shifted": "shifted addition", "--add-multiple": "multiplied addition"}
NOUNS = {"--add": "addition", "--shift": "shift", "--divide": "division", **FUSED_NOUNS}


def exactly(dividend, divisor):
    quotient, remainder = divmod(dividend, divisor)
    assert remainder == 0, f"dividing by {divisor} leaves a remainder"
    return quotient


# Each form that a step may have, with the option that prices it and what it does.
FORMS = {
    "y + z": ("--add", lambda y, z: y + z),
    "y - z": ("--add", lambda y, z: y - z),
    "y * z": ("--multiply", lambda y, z: y * z),
    "y << k": ("--shift", lambda y, k: y << k),
    "y >> k": ("--shift", lambda y, k: exactly(y, 2**k)),
    "y / c": ("--divide", lambda y, c: exactly(y, c)),
    "y + (z << k)": ("--add-shifted", lambda y, z, k: y + (z << k)),
    "y - (z << k)": ("--add-shifted", lambda y, z, k: y - (z << k)),
    "(z << k) - y": ("--add-shifted", lambda y, z, k: (z << k) - y),
    "y + (z * c)": ("--add-multiple", lambda y, z, c: y + z * c),
    "y - (z * c)": ("--add-multiple", lambda y, z, c: y - z * c),
}
Step = namedtuple("Step", "target option function buffers numbers point")


def step_of(target, expression, point):
    for form, (option, function) in FORMS.items():
        pattern = re.sub("[yz]", r"(?P<\g<0>>[a-z]\\d+)", re.escape(form))
        match = re.fullmatch(re.sub("[kc]", r"(?P<\g<0>>\\d+)", pattern), expression)
        if match:
            buffers = {key: name for key, name in match.groupdict().items() if key in "yz"}
            numbers = {key: int(digits) for key, digits in match.groupdict().items() if key in "kc"}
            assert 1 <= numbers.get("k", 1) <= 62 and 2 <= numbers.get("c", 2) < 2**62
            assert option != "--add-multiple" or buffers["y"] == target != buffers["z"]
            return Step(target, option, function, buffers, numbers, point)
    raise AssertionError(f"{expression} isn't a step")


def steps_in(text):
    lines = re.findall(r"^  (\w\d+) = (.*?)(?: +# at (\S+))?$", text, re.M)
    return [step_of(*line) for line in lines]


def check_headings(text, options):
    sections = re.findall(r"^(?:Evaluate .|Untangle) \((.*)\)\n((?:  .*\n)*)", text, re.M)
    assert len(sections) == 3
    for heading, lines in sections:
        counts = Counter(step.option for step in steps_in(lines))
        assert set(counts) <= set(options), "a step isn't on offer"
        assert heading == ", ".join(
            f"{counts[option]:,} {noun}{'' if counts[option] == 1 else 's'}"
            for option, noun in NOUNS.items()
            if option in options
        )


def ranges_in(text, base):
    ranges = {}
    pattern = r"^  (\w+) +(2?)n words(?: \+ (\d+) bits?)?( \+ sign)?$"
    for name, doubled, bits, sign in re.findall(pattern, text, re.M):
        limit = (base * base if doubled else base) << int(bits or 0)
        ranges[name] = (-limit if sign else 0, limit)
    return ranges


def ranges_in_whole_words(text, base):
    """What each buffer can hold if it's allocated as the text says."""
    ranges = {}
    pattern = r"^  (\w+) +(2?)n( \+ 1)? words(, signed)?$"
    for name, doubled, extra, sign in re.findall(pattern, text, re.M):
        assert extra or not sign
        limit = base ** (1 + bool(doubled) + bool(extra))
        ranges[name] = (-limit // 2, limit // 2) if sign else (0, limit)
    return ranges


def check_constants(steps, base):
    for step in steps:
        assert 2 ** step.numbers.get("k", 0) < base and step.numbers.get("c", 0) < base


def value_at(point, pieces):
    if point == "inf":
        return pieces[-1]
    x = Fraction(point)
    return sum(piece * x**i for i, piece in enumerate(pieces)) * x.denominator ** (len(pieces) - 1)


def follow(steps, ranges, answer, a, b, base):
    buffers = {f"a{i}": piece for i, piece in enumerate(a)}
    buffers.update({f"b{i}": piece for i, piece in enumerate(b)})
    for target, _, function, sources, numbers, point in steps:
        buffers[target] = function(**{key: buffers[name] for key, name in sources.items()}, **numbers)
        low, high = ranges[target]
        assert low <= buffers[target] < high, f"{target} exceeds its width"
        if point:
            assert buffers[target] == value_at(point, a) * value_at(point, b)
    product = sum(buffers[name] * base**power for power, name in enumerate(answer))
    assert product == value_at(base, a) * value_at(base, b), "the product is wrong"


def cost_by_recipe(steps, ranges, answer, options, base, n):
    def words_in(name):
        return n if ranges.get(name, (0, base)) == (0, base) else n + 1

    cost = len(answer) * (2 * n + 1) * int(options["--add"])
    for step in steps:
        if step.option == "--multiply":
            cost += words_in(step.buffers["y"]) * words_in(step.buffers["z"]) * int(options[step.option])
        else:
            cost += (2 * n + 1 if step.target[0] in "wt" else n + 1) * int(options[step.option])
    return cost


def numbers_in(pattern, text):
    return [int(number) for number in re.search(pattern, text).groups()]


def check_estimate(text, left, right, by_recipe, by_schoolbook):
    plain, square, linear, fixed = numbers_in(
        r"Schoolbook costs (\d+)n\^2, and the recipe (\d+)n\^2 \+ (\d+)n \+ (\d+)\.", text
    )
    start, *operands = numbers_in(r"wins from n = (\d+), which is operands of (\d+) x (\d+) ", text)
    assert operands == [left * start, right * start]
    for n in {*range(1, 300), max(start - 1, 1), start, start + 1, 10**12}:
        assert (plain * n * n, square * n * n + linear * n + fixed) == (by_schoolbook(n), by_recipe(n))
        assert (by_recipe(n) < by_schoolbook(n)) == (n >= start), f"the crossover is wrong at {n}"

    heading, *rows = [line.split() for line in text.split("\n\n")[-1].splitlines()]
    assert heading == ["n", "words", "schoolbook", "recipe", "speedup"]
    assert [int(row[0]) for row in rows] == [2, 4, 8, 16, 32, 64, 128, 256]
    for row in rows:
        n = int(row[0])
        assert row[1:-1] == f"{left * n} x {right * n} {by_schoolbook(n)} {by_recipe(n)}".split()
        speedup = Fraction(by_schoolbook(n), by_recipe(n))
        assert abs(Fraction(row[-1].removesuffix("x")) - speedup) <= Fraction(1, 200)


def check_cost_without_fusing(text, command, steps, cost):
    """Returns the cost that's stated, which is infinite if no such recipe was found."""
    plain = re.sub(r" --add-(shifted|multiple) \d+", "", command)
    if plain == command:
        assert "fused" not in text
        return cost

    ending = r"(?:no recipe was found|the cheapest found costs (\d+)n)"
    stated = re.search(rf"\n  Without fused steps, {ending}\.\n\nChecks\n", text)[1]
    stated = int(stated) if stated else math.inf
    assert cost <= stated
    assert cost == stated or any(step.option in FUSED_NOUNS for step in steps)

    assert stated <= cost_of(plain)
    return stated


def check(command, at_most=None, unfused_at_most=math.inf):
    """Checks all that a command line prints. The two ceilings are on the winner's cost, and on the
    cost without fused steps."""
    print(command, flush=True)
    words = command.split()
    options = {**DEFAULTS, **dict(zip(words[2::2], words[3::2]))}
    text = output_of(command)
    assert text is not None, "no recipe was found"
    steps = steps_in(text)
    check_headings(text, options)
    answer = re.findall(r"w\d+", re.search(r"^  a\*b = (.*)", text, re.M)[1])
    bits = int(options.get("--word-bits", 64))
    base = 2**bits  # Pieces of one word.
    assert f"where X = 2^({bits}n)\n" in text
    ranges = (ranges_in_whole_words if "--word-bits" in options else ranges_in)(text, base)
    check_constants(steps, base)

    rng = random.Random(command)
    for _ in range(60):
        a, b = (
            [rng.choice([0, base - 1, base - 1, rng.randrange(base)]) for _ in range(int(count))]
            for count in words[:2]
        )
        follow(steps, ranges, answer, a, b, base)

    cost = sum(
        int(options[step.option]) * (2 if step.target[0] in "wt" else 1)
        for step in steps
        if not step.point
    )
    assert f"The winner costs {cost}n " in text
    assert all(cost < int(other) for other in re.findall(r"cheapest found costs (\d+)n,", text))
    assert check_cost_without_fusing(text, command, steps, cost) <= unfused_at_most
    assert at_most is None or cost <= at_most, f"the search has got worse, at {cost}n"
    assert sum(name[0] == "t" for name in ranges) <= int(options["--buffers"])
    assert int(re.search(r"Tried ([\d,]+)", text)[1].replace(",", "")) <= int(options["--budget"])

    left, right = map(int, words[:2])
    points = [step.point for step in steps if step.point]
    assert text.startswith(f"Toom-Cook recipe for {left} x {right} pieces, at {','.join(points)}\n")
    if "--points" in options:
        for listed in re.findall(r", at (\S+?)\.?$", text, re.M):
            assert set(listed.split(",")) <= set(options["--points"].split(","))

    check_estimate(
        text,
        left,
        right,
        lambda n: cost_by_recipe(steps, ranges, answer, options, base, n),
        lambda n: left * n * right * n * int(options["--multiply"]),
    )
