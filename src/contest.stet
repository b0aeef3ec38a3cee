// Searches for recipes, writes the best again with fused steps, and judges them all.
import ./crew { search_all }
import ./fusing { fuse }
import ./race { Race, run_race, run_round }
import ./request { Request, is_designed_for }
import ./search_result { finds_of }
import ./standings { Standings, is_accounted_for, is_unfused_cost, judge, keeps_to_limit }

// The best recipes that a contest found, and what finding them took.
pub data Findings { standings: Standings, tried: Size, set_count: Size }

pub fn hold_contest(request: Request) -> Findings {
  spec limit = request.buffer_limit

  // Rule 5. All the searching is done in rounds, and their moves together keep to the budget.
  claim never uses search_all except [run_round]
  claim result.tried == run_round.calls.sum(call => call.result?.tried else 0)
  claim result.tried <= request.budget
  claim every design in result.standings.designs { is_designed_for(design, request) }

  // Rule 4. A find comes of a round or of fusing, and the same promise holds of both.
  claim every design in result.standings.designs { keeps_to_limit(design, limit) }
  claim every run_round(_, _) returned round {
    every find in round.finds() { is_accounted_for(find, result.standings, limit) }
  }

  claim every fuse(_, _, _, _) returned fused {
    every find in fused { is_accounted_for(find, result.standings, limit) }
  }

  // The cost without fused steps is that of the cheapest find within the limit that has none, and
  // the winner is no dearer.
  claim fuse.calls.size == 1
  claim every run_race(_) returned race {
    every fuse(_, _, _, _) returned fused {
      is_unfused_cost(result.standings.unfused_cost, finds_of(race.results) + fused, limit)
    }
  }

  claim if result.standings.unfused_cost is some(cost) {
    result.standings.winner() is some(winner) and winner.cost <= cost
  }

  Race { results, tried, drafts } = run_race(request)
  fused = fuse(results, drafts, request.costs.offered, request.buffer_limit)
  Findings {
    standings: judge(finds_of(results) + fused, request.buffer_limit),
    tried,
    set_count: drafts.size,
  }
}
