import random
import ./costs { Fusions }
import ./draft { Draft, Find }
import ./point { Point, usual_points }
import ./recipe { Shape }
import ./samples { fused_costs, points_of, typical_costs }
import ./search { Searcher }

// What a search with a temporary finds, written again with fused steps.
fn retraced(points: [Point], costs: Costs, temporaries: Size, budget: Size, width: Size) -> Find? {
  draft = try Draft.of(Shape { left: 2, right: points.size - 1 }, points, costs)
  plain = Machine { costs, product_count: points.size, temporaries: 1 }
  var searcher = Searcher(costs)
  found = try searcher.search(draft.start, points, plain, budget).cheapest

  machine = Machine { ..plain, temporaries, fusions: costs.fusions }
  untangling = try retrace(draft.start, found.moves, machine, width)
  expect untangling.moves.map(cancelled) == found.moves.map(cancelled)

  find = Find(Frozen.of(draft), untangling.moves, machine)
  expect untangling.cost == costs.of_steps(find.sketch.steps)
  expect find.design().temporaries() <= temporaries
  find
}

fn cancelled(move: Move) -> (u8, u8, u8) { (move.target, move.source, move.column) }

test "any points and costs give a verified recipe that has the same cancellations" (seed: u32) {
  var rng = random.new(seed)
  both = Fusions { add_shifted: rng.below(8), add_multiple: rng.below(8) }
  fusions =
    each(both, Fusions { ..both, add_shifted: none }, Fusions { ..both, add_multiple: none })
  costs = Costs { ..typical_costs, add: rng.below(4), shift: rng.below(4), fusions }
  points = rng.sample(usual_points(rng.between(8, 40), 6), rng.between(3, 6))
  temporaries = rng.below(3)
  find = retraced(points, costs, temporaries, rng.below(500), rng.between(1, 8))

  // Without a multiplied addition, no buffer is ever negative.
  expect find is not none or temporaries == 0 or fusions.add_multiple is not none
}

test "Toom-3 needs no temporary and no left shift of its own" {
  find = retraced(points_of("inf,0,1,-1,2"), fused_costs, 0, 1_000_000, 4) else panic("none")
  expect find.sketch.steps.size == 8 + 2 + 1
  expect not find.sketch.steps.any(step => step.operation is :shift_left(_, _))
}

test "following more ways finds a cheaper choice of tactics" {
  points = usual_points(9, 8)
  (narrow, wide) =
    (retraced(points, fused_costs, 0, 20_000, 1), retraced(points, fused_costs, 0, 20_000, 16))
  expect narrow is some(dearer) and wide is some(cheaper) and cheaper.cost < dearer.cost
}

test "a factor that takes a temporary can't be retraced without one" {
  points = points_of("11/19,13/23,19/29")
  expect retraced(points, fused_costs, 0, 0, 4) is none
  expect retraced(points, fused_costs, 1, 0, 4) is not none
}
