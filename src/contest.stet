// Shares the budget among sets of points and numbers of temporaries, and picks the winner. Many
// sets get a short search, and the best of them go on to longer ones.
import parallel
import ./costs { Costs }
import ./crew { Job, search_all }
import ./design { Design }
import ./draft { Draft }
import ./plan { Machine, max_temporaries }
import ./point { Point }
import ./point_sets { point_sets }
import ./recipe { Shape }
import ./search { Searcher }
import ./shortlist { Find, shortlist }
import ./tableau { Tableau }

pub data Request {
  shape: Shape,
  candidates: List<Point>,
  costs: Costs,
  buffer_limit: Size,  // temporaries
  budget: Size,        // moves to try
}

// The best recipes that a contest found, and what finding them took. A recipe is only left out if
// one of these is as cheap and has as few temporaries.
pub data Findings { designs: List<Design> = [], tried: Size = 0, set_count: Size = 0 }

// The cheapest design that keeps to the limit. A tie goes to the one with fewer temporaries.
pub fn cheapest_within(designs: [Design], buffer_limit: Int) -> Design? {
  claim (result is none) == every design in designs { design.temporaries() > buffer_limit }
  claim if result is some(winner) {
    designs.has(winner) and every design in designs {
      if design.temporaries() <= buffer_limit {
        winner.cost < design.cost
          or (winner.cost == design.cost and winner.temporaries() <= design.temporaries())
      }
    }
  }

  // Whoever follows the winner needs no buffer beyond the products and the limit.
  claim if result is some(winner) {
    recipe = winner.verified.recipe
    recipe.untangle.widths.size <= recipe.shape.left + recipe.shape.right - 1 + buffer_limit
  }

  designs
    .filter(design => design.temporaries() <= buffer_limit)
    .min_by(design => (design.cost, design.temporaries()))
}

// A set of points, in the race for one number of temporaries.
type Entry {
  points: List<Point>,
  evaluation_cost: Int,
  machine: Machine,
  best_cost: Int = Int.max_value(),
}

// Shares `budget` equally among the entries, searches for each, and returns how many moves that
// took.
fn run_round(edit entries: [Entry], budget: Size, edit finds: List<Find>) -> Size {
  share = budget / entries.size
  outcomes = search_all(entries.map(entry => Job {
    points: entry.points,
    machine: entry.machine,
    budget: share,
  }))

  for at, outcome in outcomes {
    untangling = outcome.cheapest else continue
    edit entry = entries[at]
    cost = entry.evaluation_cost + 2 * untangling.cost
    entry.best_cost = min(entry.best_cost, cost)
    finds.push(Find { points: entry.points, machine: entry.machine, moves: untangling.moves, cost })
  }

  outcomes.sum(outcome => outcome.tried)
}

// Keeps the `count` best entries for each number of temporaries.
fn survivors(take entries: List<Entry>, count: Size) -> List<Entry> {
  var places = Map<Size, Int>()
  entries.sort_by(entry => entry.best_cost)
  entries.retain(entry => {
    places.increment(entry.machine.temporaries)
    places[entry.machine.temporaries] <= count
  })

  entries
}

// How many sets go on after each round. Each of those rounds has a third of the budget.
const cuts = [8, 2]

// This bounds the memory for what's found, whatever the budget.
const max_sets = 4096

// All that a contest's searches found.
type Race { finds: List<Find> = [], tried: Size = 0, set_count: Size }

fn run_race(request: Request) -> Race {
  size = request.shape.coefficient_count()
  allowances = Set.of([0, 1, max_temporaries].map(count => min(count, request.buffer_limit))).keys()

  // A first search needs about 4 size^4 moves to say much about a set.
  affordable = request.budget / 3 / allowances.size / (4 * size.pow(4))
  sets = point_sets(request.candidates, size, affordable.clamp(1, max_sets))
  evaluation_costs = parallel.map(sets, points => {
    Draft.of(request.shape, points, request.costs)
      .map(draft => draft.evaluation_cost(request.costs))
  })

  var race = Race { set_count: evaluation_costs.count(cost => cost is not none) }
  if race.set_count == 0 { return race }

  var entries = List<Entry>()
  for temporaries in allowances {
    machine = Machine { costs: request.costs, product_count: size, temporaries }
    for at, points in sets {
      if evaluation_costs[at] is some(evaluation_cost) {
        entries.push(Entry { points, evaluation_cost, machine })
      }
    }
  }

  for count in cuts {
    if race.set_count <= count { continue }
    race.tried += run_round(edit entries, request.budget / 3, edit race.finds)
    entries = survivors(entries, count)
  }

  race.tried += run_round(edit entries, request.budget - race.tried, edit race.finds)
  race
}

pub fn hold_contest(request: Request) -> Findings {
  race = run_race(request)
  Findings {
    designs: shortlist(request.shape, race.finds),
    tried: race.tried,
    set_count: race.set_count,
  }
}
