import random
import ./costs { Costs }
import ./draft { Design, Draft }
import ./point { usual_points }
import ./recipe { Shape }
import ./samples { points_of, typical_costs }

fn found(shape: Shape, points: [Point], costs: Costs, temporaries: Size, budget: Size) -> Design? {
  draft = try Draft.of(shape, points, costs)
  machine = Machine { costs, product_count: points.size, temporaries }
  outcome = search(draft.start, points, machine, budget)
  expect outcome.tried <= budget
  draft.design(try outcome.moves, machine)
}

// How many additions, shifts and divisions the untangling has.
fn counts(design: Design) -> (Int, Int, Int) {
  steps = design.verified.recipe.untangle.steps
  additions = steps.count(step => step.operation is :add(_, _) | :subtract(_, _))
  divisions = steps.count(step => step.operation is :divide(_, _))
  (additions, steps.size - additions - divisions, divisions)
}

// Bodrato and Zanoni found these to be the best, in "Integer and polynomial multiplication: towards
// optimal Toom-Cook matrices" (2007).
test "it finds the best known sequences for Toom-2.5 and Toom-3" {
  costs = Costs { ..typical_costs, shift: 1 }
  small = found(Shape { left: 3, right: 2 }, points_of("0,1,-1,inf"), costs, 1, 10_000)
  expect small.map(counts) == (4, 1, 0)

  large = found(Shape { left: 3, right: 3 }, points_of("0,1,-1,-2,inf"), costs, 1, 1_000_000)
  expect large.map(counts) == (8, 3, 1)
}

test "dear shifts are traded for additions" {
  costs = Costs { ..typical_costs, shift: 100 }
  design = found(Shape { left: 3, right: 3 }, points_of("0,1,-1,2,inf"), costs, 1, 50_000)
  expect design.map(counts) is some((_, 2, 1))
}

test "any points, costs and budget give a verified recipe that's no dearer than the plain one" (
  seed: u32,
  costs: Costs,
  sizes: (Bool, Bool),
  budget: u8,
  spare: u8,
) {
  shape = Shape { left: 2 + 2 * Int(sizes.0), right: 2 + Int(sizes.1) }
  var rng = random.new(seed)
  points = rng.sample(usual_points(24, 20), shape.coefficient_count())
  temporaries = 1 + Int(spare) % plan.max_temporaries
  design = found(shape, points, costs, temporaries, 10 * Int(budget)) else panic("no recipe")
  plain = found(shape, points, costs, temporaries, 0) else panic("no plain recipe")
  expect design.cost <= plain.cost
  expect design.temporaries() <= temporaries
}
