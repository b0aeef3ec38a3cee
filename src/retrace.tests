import random
import ./costs { Fusions }
import ./draft { Draft }
import ./find { Find }
import ./point { Point, usual_points }
import ./recipe { Shape }
import ./samples { fused_costs, points_of, typical_costs, wide_machine }
import ./searching { drafted, searched }

// A draft at any number of points.
fn draft_at(points: [Point], costs: Costs) -> Frozen<Draft> {
  drafted(Shape { left: 2, right: points.size - 1 }, points, costs, 64)
}

// What a search with a temporary finds, written again with fused steps in the cheapest way.
fn retraced(points: [Point], costs: Costs, temporaries: Size, budget: Size, width: Size) -> Find? {
  draft = draft_at(points, costs)
  found = try searched(draft, draft.machine(1), budget)

  machine = Machine { ..draft.machine(temporaries), usable: costs.offered }
  var finds = List<Find>()
  for untangling in retrace(draft.start, found.moves, machine, width) {
    expect untangling.moves.map(cancelled) == found.moves.map(cancelled)

    find = Find(draft, untangling.moves, machine)
    expect untangling.cost == costs.of_steps(find.sketch.steps)
    expect find.design().temporaries() <= temporaries
    finds.push(find)
  }

  expect finds.map(find => find.cost).is_sorted()
  finds.first()
}

fn cancelled(move: Move) -> (u8, u8, u8) { (move.target, move.source, move.column) }

test "any points and costs give a verified recipe that has the same cancellations" (seed: u32) {
  var rng = random.new(seed)
  both = Fusions { add_shifted: rng.below(8), add_multiple: rng.below(8) }
  offered =
    each(both, Fusions { ..both, add_shifted: none }, Fusions { ..both, add_multiple: none })
  costs = Costs { ..typical_costs, add: rng.below(4), shift: rng.below(4), offered }
  points = rng.sample(usual_points(rng.between(8, 40), 6, 64), rng.between(3, 6))
  (temporaries, budget) = (rng.below(3), rng.below(500))
  find = retraced(points, costs, temporaries, budget, rng.between(1, 8))

  // Large points may leave the search no room, and then there's nothing to retrace.
  draft = draft_at(points, costs)
  if searched(draft, draft.machine(1), budget) is none { return }
  expect find is not none or temporaries == 0
}

test "an untangling isn't lost when the cheapest ways all run out of room" {
  costs = Costs { ..typical_costs, shift: 1, offered: Fusions { add_shifted: 0 } }
  expect retraced(points_of("16,inf,3,-1/4,-1/64,64"), costs, 1, 157, 2) is not none
}

test "an untangling isn't lost when the cheapest ways end negative, or divide away a needed factor" {
  (count, temporaries) = (each(15, 18), each(0, 1))
  costs = Costs { ..typical_costs, offered: Fusions { add_multiple: 3 } }
  draft = draft_at(usual_points(count, count - 1, 64), costs)
  machine = draft.machine(temporaries)
  found = searched(draft, machine, 0) else panic("none was found")
  fused =
    retrace(draft.start, found.moves, Machine { ..machine, usable: costs.offered }, each(1, 8))
  expect fused.first() is some(untangling)
    and untangling.cost < costs.of_steps(found.find.sketch.steps)
}

test "Toom-3 needs no temporary and no left shift of its own" {
  find = retraced(points_of("inf,0,1,-1,2"), fused_costs, 0, 1_000_000, 4) else panic("none")
  expect find.sketch.steps.size == 8 + 2 + 1
  expect not find.sketch.steps.any(step => step.operation is :shift_left(_, _))
}

test "following more ways finds a cheaper choice of tactics" {
  points = usual_points(9, 8, 64)
  (narrow, wide) =
    (retraced(points, fused_costs, 0, 20_000, 1), retraced(points, fused_costs, 0, 20_000, 16))
  expect narrow is some(dearer) and wide is some(cheaper) and cheaper.cost < dearer.cost
}

test "a factor that takes a temporary can't be retraced without one" {
  points = points_of("11/19,13/23,19/29")
  expect retraced(points, fused_costs, 0, 0, 4) is none
  expect retraced(points, fused_costs, 1, 0, 4) is not none
}
