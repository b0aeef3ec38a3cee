// Shares the budget among sets of points and numbers of temporaries, and picks the winner. Many
// sets get a short search, and the best of them go on to longer ones.
import parallel
import ./costs { Costs }
import ./crew { Job, search_all }
import ./design { Design }
import ./draft { Draft, Find }
import ./plan { Machine, max_temporaries }
import ./point { Point }
import ./point_sets { point_sets }
import ./recipe { Shape }
import ./search { Outcome }
import ./shortlist { shortlist }

pub data Request {
  shape: Shape,
  candidates: List<Point>,
  costs: Costs,
  buffer_limit: Size,  // temporaries
  budget: Size,        // moves to try
}

// The best recipes that a contest found, and what finding them took. A recipe is only left out if
// one of these is as cheap and has as few temporaries.
pub data Findings { designs: List<Design> = [], tried: Size = 0, set_count: Size = 0 }

// The cheapest design that keeps to the limit. A tie goes to the one with fewer temporaries.
pub fn cheapest_within(designs: [Design], buffer_limit: Int) -> Design? {
  claim (result is none) == every design in designs { design.temporaries() > buffer_limit }
  claim if result is some(winner) {
    designs.has(winner) and every design in designs {
      if design.temporaries() <= buffer_limit {
        winner.cost < design.cost
          or (winner.cost == design.cost and winner.temporaries() <= design.temporaries())
      }
    }
  }

  // Whoever follows the winner needs no buffer beyond the products and the limit.
  claim if result is some(winner) {
    recipe = winner.verified.recipe
    recipe.untangle.widths.size <= recipe.shape.left + recipe.shape.right - 1 + buffer_limit
  }

  designs
    .filter(design => design.temporaries() <= buffer_limit)
    .min_by(design => (design.cost, design.temporaries()))
}

// A set of points, in the race for one number of temporaries.
type Entry { draft: Frozen<Draft>, machine: Machine, best_cost: Int = Int.max_value() }

fn Entry.find(self, outcome: Outcome) -> Find? {
  untangling = try outcome.cheapest
  find = Find(@draft, untangling.moves, @machine)
  if @draft.costs.of_steps(find.sketch.steps) != untangling.cost {
    panic("a recipe doesn't cost what the search said")
  }

  find
}

// Shares `budget` equally among the entries, searches for each, and returns how many moves that
// took.
fn run_round(edit entries: [Entry], budget: Size, edit finds: List<Find>) -> Size {
  share = budget / entries.size
  outcomes = search_all(entries.map(entry => Job {
    points: entry.draft.points,
    machine: entry.machine,
    budget: share,
  }))

  found = parallel.filled_by(entries.size, at => entries[at].find(outcomes[at]))
  for at, result in take found {
    find = result else continue
    entries[at].best_cost = min(entries[at].best_cost, find.cost)
    finds.push(find)
  }

  outcomes.sum(outcome => outcome.tried)
}

// Keeps the `count` best entries for each number of temporaries.
fn survivors(take entries: List<Entry>, count: Size) -> List<Entry> {
  var places = Map<Size, Int>()
  entries.sort_by(entry => entry.best_cost)
  entries.retain(entry => {
    places.increment(entry.machine.temporaries)
    places[entry.machine.temporaries] <= count
  })

  entries
}

// How many sets go on after each round. Each of those rounds has a third of the budget.
const cuts = [8, 2]

// This bounds the memory for what's found, whatever the budget.
const max_sets = 4096

// All that a contest's searches found.
type Race { finds: List<Find> = [], tried: Size = 0, set_count: Size }

fn run_race(request: Request) -> Race {
  size = request.shape.coefficient_count()
  allowances = Set.of([0, 1, max_temporaries].map(count => min(count, request.buffer_limit))).keys()

  // A first search needs about 4 size^4 moves to say much about a set.
  affordable = request.budget / 3 / allowances.size / (4 * size.pow(4))
  sets = point_sets(request.candidates, size, affordable.clamp(1, max_sets))
  drafts = parallel
    .map(sets, points => Draft.of(request.shape, points, request.costs).map(Frozen.of))
    .filter_map(draft => draft)

  var race = Race { set_count: drafts.size }
  if race.set_count == 0 { return race }

  var entries = List<Entry>()
  for temporaries in allowances {
    machine = Machine { costs: request.costs, product_count: size, temporaries }
    for draft in drafts { entries.push(Entry { draft, machine }) }
  }

  for count in cuts {
    if race.set_count <= count { continue }
    race.tried += run_round(edit entries, request.budget / 3, edit race.finds)
    entries = survivors(entries, count)
  }

  race.tried += run_round(edit entries, request.budget - race.tried, edit race.finds)
  race
}

pub fn hold_contest(request: Request) -> Findings {
  race = run_race(request)
  Findings { designs: shortlist(race.finds), tried: race.tried, set_count: race.set_count }
}
