import ./samples { karatsuba, toom_3, typical_costs }

test "Karatsuba's estimate, worked by hand" {
  // Two subtractions of n + 1 words, five additions of 2n + 1, and products of n^2, n^2 and
  // (n + 1)^2.
  estimate = Estimate(karatsuba(), typical_costs)
  expect estimate.recipe_cost(10) == 2 * (2 * 11 + 5 * 21) + 4 * (100 + 100 + 121)
  expect estimate.schoolbook_cost(10) == 4 * 20 * 20
  expect estimate.crossover() == 9
}

test "the recipe loses just below the crossover, and wins at it" (costs: Costs) {
  estimate = Estimate(toom_3(), costs)
  words = estimate.crossover()
  expect estimate.recipe_cost(words) < estimate.schoolbook_cost(words)
  expect estimate.recipe_cost(words - 1) >= estimate.schoolbook_cost(words - 1)
}
