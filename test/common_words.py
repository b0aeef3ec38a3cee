#!/usr/bin/env python3
"""Default runs at the word sizes that libraries use. The search is a heuristic, so a change that
helps one size can easily hurt another."""
from toom import cost_of, pieces_for

# For each word size, what 3 products and each further number cost before the search looked past dead
# ends in narrow words. These aren't today's costs, which may be lower, and at most 5% higher.
EARLIER_COSTS = {
    8: [12, 30, 88, 138, 228],
    16: [12, 30, 88, 138, 228, 294, 504, 618],
    28: [12, 30, 88, 138, 228, 294, 424, 526, 676, 778, 1412],
    30: [12, 30, 88, 138, 228, 294, 424, 506, 676, 778, 1284, 1712],
    32: [12, 30, 88, 138, 228, 294, 424, 506, 676, 778, 1284, 1792],
    60: [12, 30, 88, 138, 228, 294, 424, 506, 676, 770, 1136, 1338, 1580, 1722, 3176, 3694, 8648],
}


def default_cost(products, bits):
    return cost_of(f"{pieces_for(products)} --word-bits {bits}")


for bits, earlier_costs in EARLIER_COSTS.items():
    costs = {products: default_cost(products, bits) for products in range(3, 3 + len(earlier_costs))}
    for (products, cost), earlier in zip(costs.items(), earlier_costs):
        assert cost <= earlier * 1.05, f"{products} products cost {cost}n at {bits} bits"

    # A narrower word's recipe fits this one too. Room is only short for the largest shapes.
    for products, cost in list(costs.items())[-2:]:
        for narrower in range(max(bits - 3, 8), bits):
            other = default_cost(products, narrower)
            assert cost <= other * 1.05, f"{products} products: {cost}n at {bits}, {other}n at {narrower}"
