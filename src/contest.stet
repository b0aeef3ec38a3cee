// Searches for recipes, writes the best again with fused steps, and picks the winner.
import ./crew { search_all }
import ./design { Design }
import ./find { Find }
import ./fusing { fuse }
import ./race { run_race, run_round }
import ./request { Request, is_designed_for }
import ./shortlist { is_matched, shortlist }

// The best recipes that a contest found, and what finding them took. A recipe is only left out if
// one of these is as cheap and has as few temporaries.
pub data Findings {
  winner: Design?,
  designs: List<Design>,
  unfused_cost: Int?,  // of the cheapest find within the limit that has no fused step
  tried: Size,
  set_count: Size,
}

// The cheapest design that keeps to the limit. A tie goes to the one with fewer temporaries.
pub fn cheapest_within(designs: [Design], buffer_limit: Int) -> Design? {
  claim (result is none) == every design in designs { design.temporaries() > buffer_limit }
  claim if result is some(winner) {
    designs.has(winner) and every design in designs {
      if design.temporaries() <= buffer_limit {
        winner.cost < design.cost
          or (winner.cost == design.cost and winner.temporaries() <= design.temporaries())
      }
    }
  }

  // Whoever follows the winner needs no buffer beyond the products and the limit.
  claim if result is some(winner) {
    recipe = winner.verified.recipe
    recipe.untangle.widths.size <= recipe.shape.left + recipe.shape.right - 1 + buffer_limit
  }

  designs
    .filter(design => design.temporaries() <= buffer_limit)
    .min_by(design => (design.cost, design.temporaries()))
}

spec fn is_unfused_cost(stated: Int?, finds: [Find], buffer_limit: Int) -> Bool {
  (every find in finds {
    if find.temporaries <= buffer_limit and not find.is_fused {
      stated is some(cost) and cost <= find.cost
    }
  })
    and if stated is some(cost) {
      any find in finds {
        find.temporaries <= buffer_limit and not find.is_fused and find.cost == cost
      }
    }
}

fn unfused_cost(finds: [Find], buffer_limit: Size) -> Int? {
  claim is_unfused_cost(result, finds, buffer_limit)

  finds
    .filter_map(find => if find.temporaries <= buffer_limit and not find.is_fused {
      find.cost
    } else {
      none
    })
    .min()
}

pub fn hold_contest(request: Request) -> Findings {
  // All the searching is done in rounds, and their moves together keep to the budget.
  claim never uses search_all except [run_round]
  claim result.tried == run_round.calls.sum(call => call.result?.tried else 0)
  claim result.tried <= request.budget

  claim every design in result.designs { is_designed_for(design, request) }
  claim if result.winner is some(winner) {
    result.designs.has(winner) and winner.temporaries() <= request.buffer_limit
  }

  // If any search finds a recipe within the limit, there's a winner, and it's at least as cheap.
  claim every run_round(_, _) returned round {
    every ending in round.results {
      if ending is some(found) and found.find.temporaries <= request.buffer_limit {
        result.winner is some(winner) and winner.cost <= found.find.cost
      }
    }
  }

  // The same goes for each lower limit, and the designs that are listed beside the winner.
  claim every run_round(_, _) returned round {
    every ending in round.results {
      if ending is some(found) { is_matched(found.find, result.designs) }
    }
  }

  // It goes for each find with fused steps, too.
  claim every fuse(_, _, _, _) returned fused {
    every find in fused {
      is_matched(find, result.designs)
        and if find.temporaries <= request.buffer_limit {
          result.winner is some(winner) and winner.cost <= find.cost
        }
    }
  }

  // The cost without fused steps is that of the cheapest find within the limit that has none, and
  // the winner is no dearer.
  claim fuse.calls.size == 1
  claim every run_race(_) returned race {
    every fuse(_, _, _, _) returned fused {
      is_unfused_cost(result.unfused_cost, race.finds() + fused, request.buffer_limit)
    }
  }

  claim if result.unfused_cost is some(cost) {
    result.winner is some(winner) and winner.cost <= cost
  }

  race = run_race(request)
  finds =
    race.finds() + fuse(race.results, race.drafts, request.costs.offered, request.buffer_limit)
  designs = shortlist(finds)
  Findings {
    winner: cheapest_within(designs, request.buffer_limit),
    designs,
    unfused_cost: unfused_cost(finds, request.buffer_limit),
    tried: race.tried,
    set_count: race.drafts.size,
  }
}
