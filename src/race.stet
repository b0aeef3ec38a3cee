// Shares the budget among sets of points and numbers of temporaries. Many sets get a short search,
// and the best of them go on to longer ones.
//
// The searches for one number of temporaries mustn't depend on which other numbers are searched.
// Then a higher buffer limit makes all of a lower one's searches, so its winner is never dearer.
// Nor may any search depend on which fused steps are on offer. Those only come in afterward.
import parallel
import ./crew { Job, search_all }
import ./draft { Draft }
import ./drafting { draft_sets }
import ./find { Find }
import ./machine { Machine, max_search_temporaries }
import ./request { Request, is_drafted_for }
import ./search { Outcome }
import ./search_result { SearchResult }

// A set of points, in the race for one number of temporaries.
pub type Entry { draft: Frozen<Draft>, machine: Machine, best_cost: Int = Int.max_value() }

fn Entry.result_of(self, outcome: Outcome) -> SearchResult? {
  claim (result is none) == (outcome.cheapest is none)
  claim if result is some(found) { identical(found.find.draft, @draft) }

  SearchResult(@draft, try outcome.cheapest, @machine)
}

// What each entry's search found, and how many moves they tried in all.
pub data Round { results: List<SearchResult?>, tried: Size }

pub spec fn Round.finds(self) -> List<Find> { @results.filter_map(ending => ending?.find) }

// Shares `budget` equally among the entries, and searches for each.
pub fn run_round(entries: [Entry], budget: Size) -> Round {
  claim result.tried <= budget
  claim result.results.size == entries.size
  claim every at in 0..entries.size {
    if result.results[at] is some(found) { identical(found.find.draft, entries[at].draft) }
  }

  // Every search's moves are counted.
  claim search_all.calls.size == 1
  claim every search_all(_, _) returned outcomes {
    result.tried == outcomes.sum(outcome => outcome.tried)
  }

  // Each search that finished an untangling has a result.
  claim every search_all(_, _) returned outcomes {
    every at in 0..entries.size {
      (result.results[at] is none) == (outcomes[at].cheapest is none)
    }
  }

  moves = budget / entries.size
  outcomes =
    search_all(entries.map(entry => Job { draft: entry.draft, machine: entry.machine }), moves)

  Round {
    results: parallel.filled_by(entries.size, at => entries[at].result_of(outcomes[at])),
    tried: outcomes.sum(outcome => outcome.tried),
  }
}

// Keeps the `count` best entries for each number of temporaries.
fn survivors(take entries: List<Entry>, count: Size) -> List<Entry> {
  claim every entry in result { (old entries).has(entry) }

  var places = Map<Size, Int>()
  entries.sort_by(entry => entry.best_cost)
  entries.retain(entry => {
    places.increment(entry.machine.temporaries)
    places[entry.machine.temporaries] <= count
  })

  entries
}

// How many sets go on after each round. Each of those rounds has a third of a share.
const cuts = [8, 2]

// This bounds the memory for what's found, whatever the budget.
const max_sets = 4096

// All that a contest's searches found.
pub data Race { results: List<SearchResult> = [], tried: Size = 0, drafts: List<Frozen<Draft>> }

spec fn has_round(results: [SearchResult], round: Round) -> Bool {
  every ending in round.results {
    if ending is some(found) { results.has(found) }
  }
}

fn Race.record(edit self, take round: Round, edit entries: [Entry]) {
  claim @results == old @results + (old round).results.filter_map(found => found)
  claim every at in 0..entries.size { identical(entries[at].draft, (old entries)[at].draft) }
  claim @tried == old @tried + (old round).tried

  for at, ending in take round.results {
    found = take ending else continue
    entries[at].best_cost = min(entries[at].best_cost, found.find.cost)
    @results.push(found)
  }

  @tried += round.tried
}

pub fn run_race(request: Request) -> Race {
  claim result.tried <= request.budget
  claim result.tried == run_round.calls.sum(call => call.result?.tried else 0)
  claim every found in result.results { is_drafted_for(found.find.draft, request) }
  claim every draft in result.drafts { is_drafted_for(draft, request) }
  claim every run_round(_, _) returned round { has_round(result.results, round) }

  // Every number of temporaries has an equal share, even if it's over the limit. What one leaves
  // unspent never goes to another.
  share = request.budget / (max_search_temporaries + 1)
  allowance_count = min(request.buffer_limit, max_search_temporaries) + 1

  // A first search needs about 4 size^4 moves to say much about a set.
  size = request.shape.coefficient_count()
  affordable = share / 3 / (4 * size.pow(4))
  drafts = draft_sets(request, affordable.clamp(1, max_sets))
  var race = Race { drafts }
  if drafts.is_empty() { return race }

  var entries = List<Entry>()
  for temporaries in 0..allowance_count {
    for draft in drafts {
      entries.push(Entry { draft, machine: draft.machine(temporaries) })
    }
  }

  // Each number of temporaries always has as many entries, so a round gives it an equal part.
  var share_left = share
  for count in cuts {
    invariant race.tried == run_round.calls.sum(call => call.result?.tried else 0)
    invariant every entry in entries { is_drafted_for(entry.draft, request) }

    // The race loses no find, and has no others.
    invariant every run_round(_, _) returned round { has_round(race.results, round) }
    invariant every found in race.results { is_drafted_for(found.find.draft, request) }

    if drafts.size <= count { continue }
    race.record(run_round(entries, allowance_count * (share / 3)), edit entries)
    share_left -= share / 3
    entries = survivors(entries, count)
  }

  race.record(run_round(entries, allowance_count * share_left), edit entries)
  race
}
