// A beam search for a cheap untangling. Every move turns at least one entry of the matrix to zero
// and fills none in, so states fall into levels by how many entries they have left. The search
// takes the levels in turn, and expands the most promising states of each while its share of the
// budget lasts.
import ./beam { Beam }
import ./catalog { Catalog }
import ./costs { Costs }
import ./elimination { Eliminator }
import ./headroom { Headroom }
import ./machine { Machine }
import ./offers { Setting }
import ./outlook { Outlook }
import ./point { Point }
import ./program { count_buffers }
import ./tableau { Move, Tableau }

// This bounds the search's memory, whatever its budget. A state's number has to fit in a u16.
const max_width = 30_000

// The cost includes removing the scales that the moves leave.
pub data Untangling { moves: List<Move>, cost: Int }

// The cheapest untangling that was found, if any was, and how many moves were tried. A tie goes to
// the one with the fewest temporaries.
pub data Outcome { cheapest: Untangling?, tried: Size }

// Keeps its caches and its memory from one search to the next. No outcome depends on them.
pub type Searcher { catalog: Catalog, eliminator: Eliminator = Eliminator(), beam: Beam = Beam() }

pub fn Searcher.new(costs: Costs, headroom: Headroom) -> Searcher {
  Searcher { catalog: Catalog(costs, headroom) }
}

// How many reductions and holdings it remembers.
pub fn Searcher.cache_size(self) -> Size { @beam.reduction_count() + @catalog.holdings.size }

pub fn always_fits(_moves: [Move]) -> Bool { true }

// Searches from `start`, the products at `points`. Plain elimination competes too, from the start
// and from each level's best state. So there's usually a result even if the budget runs out, or the
// beam meets a dead end. Its moves aren't counted. An untangling only competes if it `fits`.
pub fn Searcher.search(
  edit self,
  start: Tableau,
  points: [Point],
  machine: Machine,
  budget: Size,
  fits: fn([Move]) -> Bool = always_fits,
) -> Outcome {
  require machine.costs == @catalog.costs, machine.headroom == @catalog.headroom
  claim result.tried <= budget
  claim Beam.run.calls.size == 1
  claim every Beam.run(_, _, _, _, given, _, _) returned course {
    result.tried == given - course.moves_left
  }

  (top, goal) = (start.entry_count(), points.size)
  width = (budget / (4 * top * goal)).clamp(16, max_width)
  setting = Setting { machine, outlook: Outlook(points, machine.costs) }
  course = @beam.run(@catalog.first_state(start), top, width, budget, setting, edit @catalog)

  var ties = List<List<Move>>(), beam_cost = Int.max_value()
  for finish in course.finishes {
    if finish.cost > beam_cost { break }
    moves = @beam.moves_to(goal, finish.number)
    if not fits(moves) { continue }
    beam_cost = finish.cost
    ties.push(moves)
  }

  // The late waypoints are tried first, since they're usually cheaper, and so cut the others short.
  var cost = beam_cost, plain = List<Untangling>()
  for waypoint in reverse course.waypoints {
    total = @eliminator.finish(waypoint.state, cost, machine, edit @catalog) else continue
    moves = @beam.moves_to(waypoint.level, 0) + @eliminator.moves
    if not fits(moves) { continue }
    cost = total
    plain.push(Untangling { moves, cost })
  }

  // If their temporaries tie too, the beam wins, and then the earliest waypoint.
  if beam_cost != cost { ties.clear() }
  for found in reverse plain {
    if found.cost == cost { ties.push(found.moves) }
  }

  Outcome {
    cheapest: with_fewest_temporaries(ties, start, machine)
      .map(moves => Untangling { moves, cost }),
    tried: budget - course.moves_left,
  }
}

fn with_fewest_temporaries(ties: [List<Move>], start: Tableau, machine: Machine) -> List<Move>? {
  // Counting them means writing out every step, so it's only done if there's a choice.
  if ties.size == 1 or machine.temporaries == 0 { return ties.first() }

  ties.min_by(moves => count_buffers(start.sketch(moves, machine).steps, machine.product_count))
}
