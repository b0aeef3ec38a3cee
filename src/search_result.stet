// What one search found. Besides the find, it keeps what fusing needs to write that again.
import ./draft { Draft }
import ./find { Find }
import ./machine { Machine }
import ./search { Untangling }
import ./tableau { Move }

pub data SearchResult {
  find: Find,
  moves: List<Move>,  // that give the find's steps
  allowance: Size,    // the temporaries that the search had, which the find may not all use
}

pub fn SearchResult.new(
  draft: Frozen<Draft>,
  untangling: Untangling,
  machine: Machine,
) -> SearchResult {
  claim identical(result.find.draft, draft)

  find = Find(draft, untangling.moves, machine)
  if draft.costs.of_steps(find.sketch.steps) != untangling.cost {
    panic("a recipe doesn't cost what the search said")
  }

  SearchResult { find, moves: untangling.moves, allowance: machine.temporaries }
}

// There may be tens of thousands, so this moves each find and doesn't copy it.
pub fn finds_of(take results: List<SearchResult>) -> List<Find> {
  claim result == (old results).map(found => found.find)

  var finds = List<Find>()
  for found in take results { finds.push(take found.find) }
  finds
}
