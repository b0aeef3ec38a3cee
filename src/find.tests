import random
import ./plain_tableau { finish_plainly }
import ./plan { Plan }
import ./point { Point, usual_points }
import ./recipe { Shape }
import ./samples { points_of, typical_costs, wide_machine }
import ./searching { drafted }

fn plain_design(shape: Shape, points: [Point], temporaries: Size) -> Design? {
  draft = drafted(shape, points, typical_costs, 64)
  machine = draft.machine(temporaries)
  var tableau = copy draft.start, plan = Plan(machine)
  if not finish_plainly(edit tableau, edit plan) { return none }
  Find(draft, tableau.moves, machine).design()
}

test "plain elimination gives Karatsuba's two subtractions" {
  design = plain_design(Shape { left: 2, right: 2 }, points_of("0,1,inf"), 0) else panic("none")
  expect design.verified.recipe.untangle.steps.size == 2
  expect design.cost == 2 + 2 + 2 * 4
}

test "with a temporary, any small points give a verified recipe" (seed: u32, sizes: (u8, u8)) {
  shape = Shape { left: 2 + Int(sizes.0) % 3, right: 2 + Int(sizes.1) % 3 }
  var rng = random.new(seed)
  points = rng.sample(usual_points(24, 20, 64), shape.coefficient_count())
  expect plain_design(shape, points, 1) is some(design) and design.temporaries() <= 1
}

test "whole points need no temporary" {
  design = plain_design(Shape { left: 4, right: 4 }, points_of("0,1,-1,2,-2,3,inf"), 0)
  expect design?.temporaries() == 0
}

test "the usual points give a recipe for up to nine pieces" {
  pieces = each(2..=9)
  shape = Shape { left: pieces, right: pieces }
  count = shape.coefficient_count()
  expect plain_design(shape, usual_points(count, count - 1, 64), 1) is not none
}
