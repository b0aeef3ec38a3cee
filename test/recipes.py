#!/usr/bin/env python3
"""The command lines whose output printed.py checks, by subject. `at_most` is a ceiling on the
winner's cost, which catches a search that has got worse. Today's cost may be below it."""
from printed import check
from toom import pieces_for

FUSED = "--add-shifted 2 --add-multiple 4"
FRACTIONS = "--points 2/3,3/2,-2/3,3/5,5/7,-7/2,1/3,-5"
TOOM_4 = "--points 0,1,-1,2,-2,1/2,inf"

# What 3 products and each further number cost before each number of temporaries had a fixed share of
# the budget. These aren't today's costs, which may be lower, and at most 2% higher.
EARLIER_COSTS = [12, 30, 88, 138, 228, 294, 424, 526, 680, 782, 1176, 1410, 1572, 1778]


def default_runs():
    for products, earlier in enumerate(EARLIER_COSTS, start=3):
        check(pieces_for(products), at_most=earlier * 1.02)

    check("3 3", at_most=88)
    check("4 4", at_most=228)
    check("9 9", at_most=3300)
    check("10 9", at_most=3800)
    check("10 10")


def budgets_and_buffers():
    check("2 2 --budget 0", at_most=12)
    check("4 4 --buffers 0 --budget 2000000")
    check("8 8 --buffers 4", at_most=1700)
    check("10 10 --buffers 4")

    # The most products that the default candidates always give a recipe for.
    check("10 9 --budget 1000000")
    check("2 17 --budget 0")


def given_points():
    check(f"4 4 {FRACTIONS} --buffers 3 --budget 1000000")
    check("5 5 --points 0,1,2,3,4,5,6,7,8 --buffers 0 --budget 1000000")


def given_costs():
    check("2 5 --shift 50 --add 1 --budget 1000000")
    check("4 3 --add 0 --shift 0 --divide 0 --budget 100000")

    # Costs that all differ, a crossover far past the table, and one at its very start.
    check("4 3 --add 3 --shift 5 --divide 31 --multiply 7 --budget 100000")
    check("3 3 --add 1000000 --shift 1000000 --divide 1000000 --multiply 1 --budget 100000")
    check("3 3 --add 0 --shift 0 --divide 0 --multiply 1000000 --budget 100000")


def cheap_fused_steps():
    check(f"3 3 {FUSED}", at_most=76)
    check(f"4 4 {FUSED}", at_most=188)
    check(f"4 4 {FUSED} --buffers 0", at_most=188)
    check(f"6 6 {FUSED}", at_most=500)
    check(f"8 8 {FUSED}", at_most=980)
    check(f"8 8 {FUSED} --buffers 0")
    check(f"10 9 {FUSED}", at_most=1720)
    check("8 8 --add-shifted 2", at_most=1065)
    check("7 5 --add-multiple 3 --buffers 2 --budget 3000000")
    check("10 10 --add-shifted 0 --add-multiple 0 --buffers 4 --words 1")

    check(f"4 4 {FRACTIONS} --add-shifted 3 --add-multiple 5 --budget 100000")
    check("2 2 --points 2/3,3/5,5/7 --buffers 0 --add-shifted 2")
    check("2 2 --points 0,inf,134217727 --add-multiple 1000000 --add 1000000 --shift 1000000")

    # A heading's count may be over a thousand, and then has a comma.
    check("10 10 --budget 1 --add 6 --shift 692007 --divide 7 --add-shifted 0 --add-multiple 4")


def dear_fused_steps():
    # These cost more than a shift and an addition, or just as much.
    check("7 7 --add-shifted 4", unfused_at_most=1092)
    check("7 7 --add-shifted 5", at_most=1100)
    check("9 9 --add-multiple 5", at_most=1986)
    check("7 7 --add 10 --shift 15 --divide 60 --add-shifted 26", at_most=6800)

    # The cheapest way to write these again has no fused step.
    check("6 6 --add 3 --shift 10 --add-multiple 30 --buffers 0", at_most=1702)
    check("10 3 --shift 10 --divide 12 --add-multiple 42 --buffers 2 --budget 10000", at_most=3042)
    check("9 2 --add 4 --shift 4 --divide 40 --add-shifted 7 --add-multiple 24 --budget 0", at_most=1919)
    check("10 9 --add-shifted 5", at_most=3618, unfused_at_most=3618)


def word_sizes():
    check("5 5 --word-bits 16", at_most=515)
    check("7 7 --word-bits 28", at_most=1350)
    check("8 7 --word-bits 32", at_most=1650)
    check("8 8 --word-bits 32")
    check("3 3 --word-bits 64 --budget 100000")

    # These use the extra word's top bit, where a signed buffer has its sign.
    check("4 4 --word-bits 8", at_most=228)
    check("2 2 --points 0,12,inf --word-bits 8 --budget 1000")
    check("2 2 --points 0,49152,inf --word-bits 32 --budget 0")

    # The cheapest untanglings that these searches finish don't fit, but dearer ones do.
    check(f"4 4 --word-bits 8 {TOOM_4}", at_most=248)
    check(f"4 4 --word-bits 8 {TOOM_4} --budget 10000000", at_most=252)
    check("2 2 --word-bits 8 --points 0,1,-5/9", at_most=108)
    check("5 4 --word-bits 10 --budget 1000000", at_most=298)
    check("6 5 --word-bits 16 --add 1 --shift 6", at_most=762)


def word_sizes_with_fused_steps():
    check(f"4 4 --word-bits 8 {FUSED} --buffers 0", at_most=192)
    check(f"6 5 --word-bits 16 {FUSED} --buffers 3 --budget 10000000")
    check("7 7 --word-bits 30 --add-shifted 2 --budget 1000000")
    check(f"10 9 --word-bits 60 {FUSED} --budget 1000000")

    # The cheapest way to write these again doesn't fit.
    check("8 7 --word-bits 32 --add-shifted 2 --budget 1000000", at_most=1280)
    check("2 6 --word-bits 8 --add-multiple 4 --budget 10000", at_most=296)
    check("8 3 --word-bits 16 --add-shifted 2 --add-multiple 4", at_most=426)


default_runs()
budgets_and_buffers()
given_points()
given_costs()
cheap_fused_steps()
dear_fused_steps()
word_sizes()
word_sizes_with_fused_steps()
