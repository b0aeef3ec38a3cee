import random
import ./costs { Costs }
import ./machine { max_search_temporaries }
import ./point { usual_points }
import ./race { run_race }
import ./recipe { Shape }
import ./request { Request }
import ./samples { typical_costs }
import ./search_result { finds_of }

test "the standings have the design that would win among all the finds, for each limit" (
  seed: u32,
  has_ties: Bool,
) {
  var rng = random.new(seed)
  shape = Shape { left: rng.between(2, 3), right: rng.between(2, 4) }
  costs = Costs { ..typical_costs, shift: if has_ties { 0 } else { rng.below(9) } }
  candidates = rng.sample(usual_points(16, 20, 64), shape.coefficient_count() + 1)
  budget = 200 * shape.coefficient_count().pow(4)
  race = run_race(Request {
    shape,
    candidates,
    costs,
    buffer_limit: 4,
    budget: min(budget, 34_000),
    word_bits: 64,
  })

  finds = finds_of(race.results)
  all = finds.map(find => find.design())
  expect all.map(design => design.cost) == finds.map(find => find.cost)
  expect all.map(design => design.temporaries()) == finds.map(find => find.temporaries)
  listed = judge(finds, max_search_temporaries).designs
  for limit in 0..=max_search_temporaries {
    best = all
      .filter(design => design.temporaries() <= limit)
      .min_by(design => (design.cost, design.temporaries()))
    expect judge(finds, limit).winner()?.verified.recipe == best?.verified.recipe
    expect listed.first_where(design => design.temporaries() <= limit)?.verified.recipe
      == best?.verified.recipe
  }
}
