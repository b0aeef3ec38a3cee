// Shares the budget among sets of points and numbers of temporaries, and picks the winner. Many
// sets get a short search, and the best of them go on to longer ones.
import parallel
import ./costs { Costs }
import ./draft { Design, Draft }
import ./plan { Machine, max_temporaries }
import ./point { Point }
import ./point_sets { point_sets }
import ./recipe { Shape }
import ./search { Searcher }

pub data Request {
  shape: Shape,
  candidates: List<Point>,
  costs: Costs,
  buffer_limit: Size,  // temporaries
  budget: Size,        // moves to try
}

// Every recipe that a contest found, and what finding them took.
pub data Findings { designs: List<Design> = [], tried: Size = 0, set_count: Size = 0 }

// The cheapest design that keeps to the limit. A tie goes to the one with fewer temporaries.
pub fn cheapest_within(designs: [Design], buffer_limit: Int) -> Design? {
  claim (result is none) == every design in designs { design.temporaries() > buffer_limit }
  claim if result is some(winner) {
    designs.has(winner) and every design in designs {
      if design.temporaries() <= buffer_limit {
        winner.cost < design.cost
          or (winner.cost == design.cost and winner.temporaries() <= design.temporaries())
      }
    }
  }

  // Whoever follows the winner needs no buffer beyond the products and the limit.
  claim if result is some(winner) {
    recipe = winner.verified.recipe
    recipe.untangle.widths.size <= recipe.shape.left + recipe.shape.right - 1 + buffer_limit
  }

  designs
    .filter(design => design.temporaries() <= buffer_limit)
    .min_by(design => (design.cost, design.temporaries()))
}

// A set of points, in the race for one number of temporaries.
type Entry { draft: Frozen<Draft>, machine: Machine, best_cost: Int = Int.max_value() }

// Shares `budget` equally among the entries, and searches for each.
fn run_round(edit entries: [Entry], budget: Size, edit findings: Findings) {
  share = budget / entries.size
  outcomes = parallel.map(entries, entry => {
    var searcher = Searcher(entry.machine.costs)
    searcher.search(entry.draft.start, entry.draft.points, entry.machine, share)
  })

  for at, outcome in outcomes {
    findings.tried += outcome.tried
    moves = outcome.cheapest?.moves else continue
    edit entry = entries[at]
    design = entry.draft.design(moves, entry.machine)
    entry.best_cost = min(entry.best_cost, design.cost)
    findings.designs.push(design)
  }
}

// Keeps the `count` best entries for each number of temporaries.
fn survivors(take entries: List<Entry>, count: Size) -> List<Entry> {
  var places = Map<Size, Int>()
  entries.sort_by(entry => entry.best_cost)
  entries.retain(entry => {
    places.increment(entry.machine.temporaries)
    places[entry.machine.temporaries] <= count
  })

  entries
}

// How many sets go on after each round. Each of those rounds has a third of the budget.
const cuts = [8, 2]

// This bounds the memory for what's found, whatever the budget.
const max_sets = 4096

pub fn hold_contest(request: Request) -> Findings {
  size = request.shape.coefficient_count()
  allowances = Set.of([0, 1, max_temporaries].map(count => min(count, request.buffer_limit))).keys()

  // A first search needs about 4 size^4 moves to say much about a set.
  affordable = request.budget / 3 / allowances.size / (4 * size.pow(4))
  drafts = point_sets(request.candidates, size, affordable.clamp(1, max_sets)).filter_map(
    points => Draft.of(request.shape, points, request.costs).map(draft => Frozen.of(draft))
  )

  var findings = Findings { set_count: drafts.size }, entries = List<Entry>()
  if drafts.is_empty() { return findings }

  for temporaries in allowances {
    machine = Machine { costs: request.costs, product_count: size, temporaries }
    for draft in drafts { entries.push(Entry { draft, machine }) }
  }

  for count in cuts {
    if drafts.size <= count { continue }
    run_round(edit entries, request.budget / 3, edit findings)
    entries = survivors(entries, count)
  }

  run_round(edit entries, request.budget - findings.tried, edit findings)
  findings
}
