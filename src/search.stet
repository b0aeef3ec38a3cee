// A beam search for a cheap untangling. Every move turns at least one entry of the matrix to zero
// and fills none in, so states fall into levels by how many entries they have left. The search
// takes the levels in turn, and expands the most promising states of each while its share of the
// budget lasts.
import ./outlook { Growth, Outlook, can_finish, kind_of, row_outlook }
import ./plan { Machine, Plan }
import ./point { Point }
import ./row { Row }
import ./tableau { Move, Tableau, unscaling_cost }

// Most states are never expanded, so each is kept as the move that would make it. Its score is its
// cost so far plus its outlook, and its key is a hash of its rows and scales.
type Candidate { score: F64, key: u64, parent: Frozen<Tableau>, move: Move }

fn Candidate.tableau(self, edit plan: Plan) -> Tableau {
  var tableau = copy @parent.value
  tableau.apply(@move, edit plan)
  tableau
}

type Level { candidates: List<Candidate> = [], cutoff: F64 = F64.infinity() }

// Keeps the best way to reach each state, for the best `width` states, in order.
fn Level.prune(edit self, width: Size) {
  @candidates.sort_by(candidate => candidate.score)
  var seen = Set<u64>()
  @candidates.retain(candidate => seen.add(candidate.key))
  if @candidates.size >= width {
    @candidates.truncate(width)
    @cutoff = @candidates[width - 1].score
  }
}

fn mix(hash: u64, number: Int) -> u64 {
  mixed = (hash ^ u64.wrap(number)) *% 0x9e37_79b9_7f4a_7c15
  mixed ^ (mixed >> 29)
}

fn hash_of(row: Row) -> u64 {
  var hash: u64 = 1
  for entry in row.entries { hash = mix(hash, entry) }
  hash
}

// A state's key is the sum of these, so it ignores signs and which buffer has which row.
fn buffer_key(row_hash: u64, scale: Int) -> u64 { mix(mix(row_hash, scale.abs()), 0) }

// A state that's being expanded.
type Node { tableau: Frozen<Tableau>, level: Size, score: F64, hashes: List<u64>, key: u64 }

fn Node.new(take tableau: Tableau, score: F64) -> Node {
  hashes = tableau.rows.map(row => hash_of(row))
  var key: u64 = 0
  for buffer, hash in hashes { key = key +% buffer_key(hash, tableau.scales[buffer]) }
  Node { level: tableau.entry_count(), tableau: Frozen.of(tableau), score, hashes, key }
}

type Beam {
  outlook: Outlook,
  width: Size,
  levels: List<Level>,
  moves_left: Size,
  reduced: Row = Row.empty(),  // scratch space
}

// Offers every way to cancel entries of one row by another.
fn Beam.offer_pair(edit self, node: Node, target: Size, source: Size, edit plan: Plan) {
  tableau = node.tableau
  (row, pivot) = (tableau.rows[target], tableau.rows[source])
  (target_scale, source_scale) = (tableau.scales[target], tableau.scales[source])
  others_score = node.score
    - row_outlook(row, plan.machine.costs)
    - @outlook.of_scale(kind_of(target_scale))
    - @outlook.of_scale(kind_of(source_scale))
  others_key = node.key
    -% buffer_key(node.hashes[target], target_scale)
    -% buffer_key(node.hashes[source], source_scale)

  var columns = pivot.support
  while columns != 0 and @moves_left > 0 {
    column = columns.trailing_zeros()
    columns &= columns - 1
    cancellation = @reduced.set_to_reduced(row, pivot, column) else continue
    columns &= @reduced.support  // Any other entry that went to zero would give the same move.

    hash = hash_of(@reduced)
    rows_score = others_score
      + row_outlook(@reduced, plan.machine.costs)
      + @outlook.of_growth(Growth.of(cancellation))
    edit level = @levels[node.level - (row.support & ~@reduced.support).count_ones()]
    tableau.each_tactic(target, source, column, cancellation, edit plan, (move, planned) => {
      if @moves_left == 0 { return }
      @moves_left -= 1

      score = rows_score
        + F64(planned.cost)
        + @outlook.of_scale(kind_of(planned.target.scale))
        + @outlook.of_scale(kind_of(planned.source.scale))
      if score >= level.cutoff { return }

      key = others_key
        +% buffer_key(hash, planned.target.scale)
        +% buffer_key(node.hashes[source], planned.source.scale)
      level.candidates.push(Candidate { score, key, parent: node.tableau, move })
      if level.candidates.size >= 3 * @width { level.prune(@width) }
    })
  }
}

fn Beam.expand(edit self, node: Node, edit plan: Plan) {
  for target, row in node.tableau.rows {
    for source, pivot in node.tableau.rows {
      fills_in = (pivot.support & ~row.support) != 0
      if source != target and not fills_in { @offer_pair(node, target, source, edit plan) }
    }
  }
}

fn Beam.take_level(edit self, level: Size) -> List<Candidate> {
  @levels[level].prune(@width)
  replace(edit @levels[level].candidates, [])
}

// Expands a level's best states, and returns the first of them. A state with more entries has more
// moves, so the shares shrink from level to level, which keeps the beam about equally wide.
fn Beam.expand_level(edit self, level: Size, levels_left: Size, edit plan: Plan) -> Tableau? {
  reserved = @moves_left - @moves_left / (levels_left + 1) * 2
  var first: Tableau? = none
  for candidate in @take_level(level) {
    if first is not none and @moves_left <= reserved { break }
    tableau = candidate.tableau(edit plan)
    if not can_finish(tableau) { continue }
    if first is none { first = tableau }
    if @moves_left > 0 { @expand(Node(tableau, candidate.score), edit plan) }
  }

  first
}

// This bounds the search's memory, whatever its budget.
const max_width = 30_000

// The moves of the cheapest untangling that was found, if any was, and how many were tried.
pub data Outcome { moves: List<Move>?, tried: Size }

// Searches from `start`, the products at `points`. Plain elimination competes too, from the start
// and from each level's best state. So there's usually a result even if the budget runs out, or the
// beam meets a dead end. Its moves aren't counted.
pub fn search(start: Tableau, points: [Point], machine: Machine, budget: Size) -> Outcome {
  (top, goal) = (start.entry_count(), points.size)
  var plan = Plan(machine), waypoints: List<Tableau> = [start]
  var beam = Beam {
    outlook: Outlook(points, machine.costs),
    width: (budget / (4 * top * goal)).clamp(16, max_width),
    levels: List.filled_by(top + 1, _ => Level {}),
    moves_left: budget,
  }

  beam.expand(Node(start, 0.0), edit plan)
  for level in reverse goal + 1..top {
    if beam.expand_level(level, level - goal, edit plan) is some(best) { waypoints.push(best) }
  }

  var finished = beam.take_level(goal).map(candidate => candidate.tableau(edit plan))
  for unfinished in waypoints {
    var tableau = unfinished
    if tableau.finish_plainly(edit plan) { finished.push(tableau) }
  }

  cheapest = finished.min_by(tableau => {
    tableau.cost + tableau.scales.sum(scale => unscaling_cost(scale, machine.costs))
  })

  Outcome { moves: cheapest.map(tableau => copy tableau.moves), tried: budget - beam.moves_left }
}
