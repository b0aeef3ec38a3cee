import ./costs { Costs }
import ./point { usual_points }
import ./point_sets { point_sets }
import ./recipe { Shape }
import ./samples { fused_costs }
import ./search { Searcher }

// A short search's find for each of several sets, with each number of temporaries up to `limit`.
fn searched(costs: Costs, limit: Size) -> List<Find> {
  var searcher = Searcher(costs), finds = List<Find>()
  for points in point_sets(usual_points(9, 4), 5, 3) {
    draft = Frozen.of(Draft.of(Shape { left: 3, right: 3 }, points, costs) else panic("too wide"))
    for temporaries in 0..=limit {
      machine = Machine { costs, product_count: 5, temporaries }
      found = searcher.search(draft.start, points, machine, 500).cheapest else continue
      finds.push(Find(draft, found.moves, machine))
    }
  }

  finds
}

// This is why the winner can't be dearer. It also fails where luck would have hidden the harm.
fn expect_no_find_lost(before: [Find], after: [Find]) {
  expect not before.is_empty()
  for lost in before {
    expect after.any(
      find => find.draft.points == lost.draft.points
        and find.sketch == lost.sketch
        and find.cost <= lost.cost
    )
  }
}

test "with both kinds on offer, it makes every untangling that it does with either, at no more cost" {
  both = fused_costs.fusions
  fusions = each(Fusions { ..both, add_shifted: none }, Fusions { ..both, add_multiple: none })
  expect_no_find_lost(
    fuse(searched(Costs { ..fused_costs, fusions }, 1), [], fusions),
    fuse(searched(fused_costs, 1), [], both),
  )
}

test "with a higher buffer limit, it makes every find that it does with a lower one" {
  limit = each(0..max_temporaries)
  expect_no_find_lost(
    fuse(searched(fused_costs, limit), [], fused_costs.fusions),
    fuse(searched(fused_costs, limit + 1), [], fused_costs.fusions),
  )
}

expect fuse(searched(fused_costs, 1), [], Fusions {}).is_empty()
