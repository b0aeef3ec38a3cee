// Chooses the winner among a run's finds, and what's listed beside it. Verifying a recipe takes
// longer than a short search does, so that's only done for those that are printed.
import ./design { Design }
import ./find { Find, is_design_of }

pub data Standings {
  // The winner is first. Each of the others is the cheapest with fewer temporaries than the last.
  designs: List<Design>,
  unfused_cost: Int?,  // of the cheapest find within the limit that has no fused step
}

pub fn Standings.winner(self) -> read Design? { @designs.first() }
pub fn Standings.runners_up(self) -> [Design] { @designs[min(1, @designs.size)..] }

// Rule 4, for one find. If it keeps to the limit, there's a winner that's cheaper, or is as cheap
// and has as few temporaries. And one of the designs would do for a limit of its own temporaries.
pub spec fn is_accounted_for(find: Find, standings: Standings, buffer_limit: Int) -> Bool {
  if find.temporaries <= buffer_limit {
    (standings.winner() is some(winner)
        and (winner.cost < find.cost
          or (winner.cost == find.cost and winner.temporaries() <= find.temporaries)))
      and is_matched(find, standings.designs)
  }
}

// One of the designs is as cheap as the find, and has as few temporaries.
spec fn is_matched(find: Find, designs: [Design]) -> Bool {
  any design in designs {
    design.cost <= find.cost and design.temporaries() <= find.temporaries
  }
}

// Whoever follows the design needs no buffer beyond the products and the limit.
pub spec fn keeps_to_limit(design: Design, buffer_limit: Int) -> Bool {
  recipe = design.verified.recipe
  design.temporaries() <= buffer_limit
    and recipe.untangle.widths.size <= recipe.shape.left + recipe.shape.right - 1 + buffer_limit
}

pub spec fn is_unfused_cost(stated: Int?, finds: [Find], buffer_limit: Int) -> Bool {
  (every find in finds {
    if find.temporaries <= buffer_limit and not find.is_fused {
      stated is some(cost) and cost <= find.cost
    }
  })
    and if stated is some(cost) {
      any find in finds {
        find.temporaries <= buffer_limit and not find.is_fused and find.cost == cost
      }
    }
}

// A tie goes to the find with fewer temporaries, then to one with no fused step, and then to the
// earlier one.
pub fn judge(finds: [Find], buffer_limit: Size) -> Standings {
  claim every find in finds { is_accounted_for(find, result, buffer_limit) }
  claim every design in result.designs {
    keeps_to_limit(design, buffer_limit) and any find in finds { is_design_of(design, find) }
  }

  claim is_unfused_cost(result.unfused_cost, finds, buffer_limit)

  var designs = List<Design>(), limit: Int = buffer_limit
  loop {
    invariant every find in finds {
      if find.temporaries <= buffer_limit {
        (find.temporaries <= limit or is_matched(find, designs))
          and if designs.first() is some(winner) {
            winner.cost < find.cost
              or (winner.cost == find.cost and winner.temporaries() <= find.temporaries)
          }
      }
    }

    best = finds.min_by(
      find => (find.temporaries > limit, find.cost, find.temporaries, find.is_fused)
    ) else break
    if best.temporaries > limit { break }
    designs.push(best.design())
    limit = best.temporaries - 1
  }

  unfused_costs = finds.filter_map(
    find => if find.temporaries <= buffer_limit and not find.is_fused { find.cost } else { none }
  )

  Standings { designs, unfused_cost: unfused_costs.min() }
}
