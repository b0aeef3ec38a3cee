// Shares the budget among sets of points and numbers of temporaries, and picks the winner. Many
// sets get a short search, and the best of them go on to longer ones.
//
// The searches for one number of temporaries mustn't depend on which other numbers are searched.
// Then a higher buffer limit makes all of a lower one's searches, so its winner is never dearer.
// Nor may any search depend on which fused steps are on offer. Those only come in afterward.
import parallel
import ./costs { Costs }
import ./crew { Job, search_all }
import ./design { Design }
import ./draft { Draft }
import ./find { Find }
import ./fusing { fuse }
import ./headroom { lacks_headroom }
import ./machine { Machine, max_search_temporaries }
import ./point { Point }
import ./point_sets { point_sets }
import ./recipe { Shape }
import ./search { Outcome }
import ./search_result { SearchResult }
import ./shortlist { is_matched, shortlist }
import ./word_size { WordBits }

pub data Request {
  shape: Shape,
  candidates: List<Point>,
  costs: Costs,
  buffer_limit: Size,  // temporaries
  budget: Size,        // moves to try
  word_bits: WordBits,
}

// The candidates, without those whose products outgrow a narrow word. The rest may still give no
// recipe that fits.
pub fn Request.candidates_with_headroom(self) -> List<Point> {
  claim every point in result { @candidates.has(point) }

  @candidates.filter(point => not lacks_headroom(point, @shape, @word_bits))
}

// The best recipes that a contest found, and what finding them took. A recipe is only left out if
// one of these is as cheap and has as few temporaries.
pub data Findings {
  winner: Design?,
  designs: List<Design>,
  unfused_cost: Int?,  // of the cheapest find within the limit that has no fused step
  tried: Size,
  set_count: Size,
}

spec fn is_drafted_for(draft: Draft, request: Request) -> Bool {
  draft.shape == request.shape
    and draft.costs == request.costs
    and draft.word_bits == request.word_bits
    and every point in draft.points { request.candidates.has(point) }
}

// A design has the shape and the word size that were asked for, uses only candidate points, and is
// priced at the costs that were given.
pub spec fn is_designed_for(design: Design, request: Request) -> Bool {
  design.verified.recipe.shape == request.shape
    and design.costs == request.costs
    and design.word_bits == request.word_bits
    and every point in design.points { request.candidates.has(point) }
}

// The cheapest design that keeps to the limit. A tie goes to the one with fewer temporaries.
pub fn cheapest_within(designs: [Design], buffer_limit: Int) -> Design? {
  claim (result is none) == every design in designs { design.temporaries() > buffer_limit }
  claim if result is some(winner) {
    designs.has(winner) and every design in designs {
      if design.temporaries() <= buffer_limit {
        winner.cost < design.cost
          or (winner.cost == design.cost and winner.temporaries() <= design.temporaries())
      }
    }
  }

  // Whoever follows the winner needs no buffer beyond the products and the limit.
  claim if result is some(winner) {
    recipe = winner.verified.recipe
    recipe.untangle.widths.size <= recipe.shape.left + recipe.shape.right - 1 + buffer_limit
  }

  designs
    .filter(design => design.temporaries() <= buffer_limit)
    .min_by(design => (design.cost, design.temporaries()))
}

// A set of points, in the race for one number of temporaries.
type Entry { draft: Frozen<Draft>, machine: Machine, best_cost: Int = Int.max_value() }

fn Entry.result_of(self, outcome: Outcome) -> SearchResult? {
  claim (result is none) == (outcome.cheapest is none)
  claim if result is some(found) { identical(found.find.draft, @draft) }

  SearchResult(@draft, try outcome.cheapest, @machine)
}

// What each entry's search found, and how many moves they tried in all.
type Round { results: List<SearchResult?>, tried: Size }

// Shares `budget` equally among the entries, and searches for each.
fn run_round(entries: [Entry], budget: Size) -> Round {
  claim result.tried <= budget
  claim result.results.size == entries.size
  claim every at in 0..entries.size {
    if result.results[at] is some(found) { identical(found.find.draft, entries[at].draft) }
  }

  // Every search's moves are counted.
  claim search_all.calls.size == 1
  claim every search_all(_, _) returned outcomes {
    result.tried == outcomes.sum(outcome => outcome.tried)
  }

  // Each search that finished an untangling has a result.
  claim every search_all(_, _) returned outcomes {
    every at in 0..entries.size {
      (result.results[at] is none) == (outcomes[at].cheapest is none)
    }
  }

  moves = budget / entries.size
  outcomes =
    search_all(entries.map(entry => Job { draft: entry.draft, machine: entry.machine }), moves)

  Round {
    results: parallel.filled_by(entries.size, at => entries[at].result_of(outcomes[at])),
    tried: outcomes.sum(outcome => outcome.tried),
  }
}

// Keeps the `count` best entries for each number of temporaries.
fn survivors(take entries: List<Entry>, count: Size) -> List<Entry> {
  claim every entry in result { (old entries).has(entry) }

  var places = Map<Size, Int>()
  entries.sort_by(entry => entry.best_cost)
  entries.retain(entry => {
    places.increment(entry.machine.temporaries)
    places[entry.machine.temporaries] <= count
  })

  entries
}

// How many sets go on after each round. Each of those rounds has a third of a share.
const cuts = [8, 2]

// This bounds the memory for what's found, whatever the budget.
const max_sets = 4096

// All that a contest's searches found.
type Race { results: List<SearchResult> = [], tried: Size = 0, drafts: List<Frozen<Draft>> }

fn Race.finds(self) -> List<Find> { @results.map(found => found.find) }

spec fn has_round(results: [SearchResult], round: Round) -> Bool {
  every ending in round.results {
    if ending is some(found) { results.has(found) }
  }
}

fn Race.record(edit self, round: Round, edit entries: [Entry]) {
  claim @results == old @results + round.results.filter_map(found => found)
  claim every at in 0..entries.size { identical(entries[at].draft, (old entries)[at].draft) }
  claim @tried == old @tried + round.tried

  for at, ending in round.results {
    found = ending else continue
    entries[at].best_cost = min(entries[at].best_cost, found.find.cost)
    @results.push(found)
  }

  @tried += round.tried
}

// A draft for each of the first `limit` sets of points, unless its values are too wide. If they're
// nearly so, the searches may all fail, so the first set that leaves room is always drafted.
fn draft_sets(request: Request, limit: Size) -> List<Frozen<Draft>> {
  claim every draft in result { is_drafted_for(draft, request) }

  size = request.shape.coefficient_count()
  candidates = request.candidates_with_headroom()
  var sets = point_sets(candidates, size, limit)
  roomy = candidates.filter(point => point.leaves_room(size - 1, request.word_bits))
  if point_sets(roomy, size, 1).first() is some(safe) and not sets.has(safe) {
    // It takes the last one's place, so that the others keep their moves.
    if sets.size > 1 { _ = sets.pop() }
    sets.push(safe)
  }

  parallel
    .map(
      sets,
      points => Draft.of(request.shape, points, request.costs, request.word_bits).map(Frozen.of),
    )
    .filter_map(draft => draft)
}

fn run_race(request: Request) -> Race {
  claim result.tried <= request.budget
  claim result.tried == run_round.calls.sum(call => call.result?.tried else 0)
  claim every found in result.results { is_drafted_for(found.find.draft, request) }
  claim every draft in result.drafts { is_drafted_for(draft, request) }
  claim every run_round(_, _) returned round { has_round(result.results, round) }

  // Every number of temporaries has an equal share, even if it's over the limit. What one leaves
  // unspent never goes to another.
  share = request.budget / (max_search_temporaries + 1)
  allowance_count = min(request.buffer_limit, max_search_temporaries) + 1

  // A first search needs about 4 size^4 moves to say much about a set.
  size = request.shape.coefficient_count()
  affordable = share / 3 / (4 * size.pow(4))
  drafts = draft_sets(request, affordable.clamp(1, max_sets))
  var race = Race { drafts }
  if drafts.is_empty() { return race }

  var entries = List<Entry>()
  for temporaries in 0..allowance_count {
    for draft in drafts {
      entries.push(Entry { draft, machine: draft.machine(temporaries) })
    }
  }

  // Each number of temporaries always has as many entries, so a round gives it an equal part.
  var share_left = share
  for count in cuts {
    invariant race.tried == run_round.calls.sum(call => call.result?.tried else 0)
    invariant every entry in entries { is_drafted_for(entry.draft, request) }

    // The race loses no find, and has no others.
    invariant every run_round(_, _) returned round { has_round(race.results, round) }
    invariant every found in race.results { is_drafted_for(found.find.draft, request) }

    if drafts.size <= count { continue }
    race.record(run_round(entries, allowance_count * (share / 3)), edit entries)
    share_left -= share / 3
    entries = survivors(entries, count)
  }

  race.record(run_round(entries, allowance_count * share_left), edit entries)
  race
}

spec fn is_unfused_cost(stated: Int?, finds: [Find], buffer_limit: Int) -> Bool {
  (every find in finds {
    if find.temporaries <= buffer_limit and not find.is_fused {
      stated is some(cost) and cost <= find.cost
    }
  })
    and if stated is some(cost) {
      any find in finds {
        find.temporaries <= buffer_limit and not find.is_fused and find.cost == cost
      }
    }
}

fn unfused_cost(finds: [Find], buffer_limit: Size) -> Int? {
  claim is_unfused_cost(result, finds, buffer_limit)

  finds
    .filter_map(find => if find.temporaries <= buffer_limit and not find.is_fused {
      find.cost
    } else {
      none
    })
    .min()
}

pub fn hold_contest(request: Request) -> Findings {
  // All the searching is done in rounds, and their moves together keep to the budget.
  claim never uses search_all except [run_round]
  claim result.tried == run_round.calls.sum(call => call.result?.tried else 0)
  claim result.tried <= request.budget

  claim every design in result.designs { is_designed_for(design, request) }
  claim if result.winner is some(winner) {
    result.designs.has(winner) and winner.temporaries() <= request.buffer_limit
  }

  // If any search finds a recipe within the limit, there's a winner, and it's at least as cheap.
  claim every run_round(_, _) returned round {
    every ending in round.results {
      if ending is some(found) and found.find.temporaries <= request.buffer_limit {
        result.winner is some(winner) and winner.cost <= found.find.cost
      }
    }
  }

  // The same goes for each lower limit, and the designs that are listed beside the winner.
  claim every run_round(_, _) returned round {
    every ending in round.results {
      if ending is some(found) { is_matched(found.find, result.designs) }
    }
  }

  // It goes for each find with fused steps, too.
  claim every fuse(_, _, _, _) returned fused {
    every find in fused {
      is_matched(find, result.designs)
        and if find.temporaries <= request.buffer_limit {
          result.winner is some(winner) and winner.cost <= find.cost
        }
    }
  }

  // The cost without fused steps is that of the cheapest find within the limit that has none, and
  // the winner is no dearer.
  claim fuse.calls.size == 1
  claim every run_race(_) returned race {
    every fuse(_, _, _, _) returned fused {
      is_unfused_cost(result.unfused_cost, race.finds() + fused, request.buffer_limit)
    }
  }

  claim if result.unfused_cost is some(cost) {
    result.winner is some(winner) and winner.cost <= cost
  }

  race = run_race(request)
  finds =
    race.finds() + fuse(race.results, race.drafts, request.costs.offered, request.buffer_limit)
  designs = shortlist(finds)
  Findings {
    winner: cheapest_within(designs, request.buffer_limit),
    designs,
    unfused_cost: unfused_cost(finds, request.buffer_limit),
    tried: race.tried,
    set_count: race.drafts.size,
  }
}
