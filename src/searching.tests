// Drafting and searching as a run does, for other modules' tests.
import ./costs { Costs }
import ./draft { Draft }
import ./find { moves_fit_words }
import ./machine { Machine }
import ./point { Point }
import ./recipe { Shape }
import ./search { Searcher }
import ./search_result { SearchResult }
import ./word_size { WordBits }

pub fn drafted(shape: Shape, points: [Point], costs: Costs, word_bits: WordBits) -> Frozen<Draft> {
  Frozen.of(Draft.of(shape, points, costs, word_bits) else panic("the points are too wide"))
}

// What a new searcher finds that fits the draft's words.
pub fn searched(draft: Frozen<Draft>, machine: Machine, budget: Size) -> SearchResult? {
  var searcher = Searcher(machine.costs, machine.headroom)
  outcome = searcher.search(
    draft.start,
    draft.points,
    machine,
    budget,
    moves => moves_fit_words(draft, moves, machine),
  )

  expect outcome.tried <= budget
  SearchResult(draft, try outcome.cheapest, machine)
}
