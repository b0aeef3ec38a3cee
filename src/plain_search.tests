// The search as it was first written, which plans every move of every state step by step. The real
// one has to give the same answers. That includes how each score is rounded, since it breaks ties.
import ./costs { Costs }
import ./digits { Digits }
import ./machine { Machine }
import ./plain_tableau { each_tactic, finish_plainly }
import ./plan { Plan }
import ./point { Point }
import ./row { Cancellation, Row, odd_part }
import ./search { Outcome, Untangling, always_fits }
import ./tableau { Move, Tableau, unscaling_cost }

// The matrix's determinant has to be divided away in the end. These are the prices of its odd part,
// by its logarithm, and of each factor of two.
type Outlook { costs: Costs, per_odd_log: F64, per_two: F64 }

fn Outlook.new(points: [Point], costs: Costs) -> Outlook {
  var odd_log = 0.0, twos = 0
  for at, one in points {
    for other in points[..at] {
      factor = one.numerator * other.denominator - other.numerator * one.denominator
      odd_log += F64(odd_part(factor)).ln()
      twos += factor.trailing_zeros()
    }
  }

  // Only four points differ modulo 3, and three modulo 2. Each further one takes a division, or a
  // right shift.
  divisions = F64(costs.divide * max(points.size - 4, 0))
  shifts = F64(costs.shift * (points.size - 3))
  Outlook {
    costs,
    per_odd_log: 0.6 * divisions / max(odd_log, 1.0),
    per_two: 1.4 * shifts / F64(max(twos, 1)),
  }
}

// An entry above 1 may take a shift to cancel, and each further digit takes an addition too.
fn Outlook.of_row(self, row: Row) -> F64 {
  var above_one = 0, digits = 0
  for entry in row.entries {
    above_one += Int(entry.abs() > 1)
    digits += Digits(entry.abs()).size()
  }

  further_digits = digits - row.support.count_ones()
  0.25 * F64(above_one * @costs.shift) + F64(further_digits * (@costs.shift + @costs.add))
}

inline fn Outlook.of_scale(self, scale: Int) -> F64 {
  F64(@costs.divide * Int(odd_part(scale) > 1)) + 1.4 * F64(@costs.shift * Int(scale % 2 == 0))
}

// A cancellation multiplies the determinant by `of_target`, and moves `scale` out of it.
fn Outlook.of_determinant_change(self, cancellation: Cancellation) -> F64 {
  (gained, lost) = (cancellation.of_target, cancellation.scale)
  @per_odd_log * (F64(odd_part(gained)) / F64(odd_part(lost))).ln()
    + @per_two * F64(gained.trailing_zeros() - lost.trailing_zeros())
}

// Whether the rows could be finished without ever filling in a zero. That takes a row which can
// cancel a column from all the others that have it, then another among the rest, and so on.
fn can_finish(tableau: Tableau) -> Bool {
  can_finish_supports(tableau.rows.map(row => row.support))
}

pub fn can_finish_supports(take supports: List<u64>) -> Bool {
  while supports.size > 1 {
    at = supports.find_where(pivot => clearable_columns(pivot, supports) != 0) else return false
    column = u64(1) << clearable_columns(supports[at], supports).trailing_zeros()
    _ = supports.swap_remove(at)
    for edit support in supports { support &= ~column }
  }

  true
}

fn clearable_columns(pivot: u64, supports: [u64]) -> u64 {
  var columns = pivot
  for support in supports {
    if (pivot & ~support) != 0 { columns &= ~support }
  }

  columns
}

// Most states are never expanded, so each is kept as the move that would make it. Its score is its
// cost so far plus its outlook, and its key is a hash of its rows and scales.
type Candidate { score: F64, key: u64, parent: Frozen<Tableau>, move: Move }

fn Candidate.tableau(self, edit plan: Plan) -> Tableau {
  var tableau = copy @parent.value
  tableau.apply(@move, edit plan)
  tableau
}

type Level { candidates: List<Candidate> = [], cutoff: F64 = F64.infinity() }

// Keeps the best way to reach each state, for the best `width` states, in order.
fn Level.prune(edit self, width: Size) {
  @candidates.sort_by(candidate => candidate.score)
  var seen = Set<u64>()
  @candidates.retain(candidate => seen.add(candidate.key))
  if @candidates.size >= width {
    @candidates.truncate(width)
    @cutoff = @candidates[width - 1].score
  }
}

fn mix(hash: u64, number: Int) -> u64 {
  mixed = (hash ^ u64.wrap(number)) *% 0x9e37_79b9_7f4a_7c15
  mixed ^ (mixed >> 29)
}

fn hash_of(row: Row) -> u64 {
  var hash: u64 = 1
  for entry in row.entries { hash = mix(hash, entry) }
  hash
}

// A state's key is the sum of these, so it ignores signs and which buffer has which row.
fn buffer_key(row_hash: u64, scale: Int) -> u64 { mix(mix(row_hash, scale.abs()), 0) }

// A state that's being expanded.
type Node { tableau: Frozen<Tableau>, level: Size, score: F64, hashes: List<u64>, key: u64 }

fn Node.new(take tableau: Tableau, score: F64) -> Node {
  hashes = tableau.rows.map(row => hash_of(row))
  var key: u64 = 0
  for buffer, hash in hashes { key = key +% buffer_key(hash, tableau.scales[buffer]) }
  Node { level: tableau.entry_count(), tableau: Frozen.of(tableau), score, hashes, key }
}

type Beam {
  outlook: Outlook,
  width: Size,
  tries: Size,  // for each place in the beam
  levels: List<Level>,
  moves_left: Size,
  reduced: Row = Row.empty(),  // scratch space
}

// Offers every way to cancel entries of one row by another.
fn Beam.offer_pair(edit self, node: Node, target: Size, source: Size, edit plan: Plan) {
  tableau = node.tableau
  (row, pivot) = (tableau.rows[target], tableau.rows[source])
  (target_scale, source_scale) = (tableau.scales[target], tableau.scales[source])
  others_score = node.score
    - @outlook.of_row(row)
    - @outlook.of_scale(target_scale)
    - @outlook.of_scale(source_scale)
  others_key = node.key
    -% buffer_key(node.hashes[target], target_scale)
    -% buffer_key(node.hashes[source], source_scale)

  var columns = pivot.support
  while columns != 0 and @moves_left > 0 {
    column = columns.trailing_zeros()
    columns &= columns - 1
    cancellation = @reduced.set_to_reduced(row, pivot, column) else continue
    columns &= @reduced.support  // Any other entry that went to zero would give the same move.

    hash = hash_of(@reduced)
    rows_score =
      others_score + @outlook.of_row(@reduced) + @outlook.of_determinant_change(cancellation)
    edit level = @levels[node.level - (row.support & ~@reduced.support).count_ones()]
    each_tactic(tableau, target, source, column, cancellation, edit plan, (move, planned) => {
      if @moves_left == 0 { return }
      @moves_left -= 1

      score = rows_score
        + F64(planned.cost)
        + @outlook.of_scale(planned.target.scale)
        + @outlook.of_scale(planned.source.scale)
      if score >= level.cutoff { return }

      key = others_key
        +% buffer_key(hash, planned.target.scale)
        +% buffer_key(node.hashes[source], planned.source.scale)
      level.candidates.push(Candidate { score, key, parent: node.tableau, move })
      if level.candidates.size >= 3 * @width * @tries { level.prune(@width * @tries) }
    })
  }
}

fn Beam.expand(edit self, node: Node, edit plan: Plan) {
  for target, row in node.tableau.rows {
    for source, pivot in node.tableau.rows {
      fills_in = (pivot.support & ~row.support) != 0
      if source != target and not fills_in { @offer_pair(node, target, source, edit plan) }
    }
  }
}

fn Beam.take_level(edit self, level: Size) -> List<Candidate> {
  @levels[level].prune(@width * @tries)
  replace(edit @levels[level].candidates, [])
}

// Expands a level's best states, and returns the first of them. A state with more entries has more
// moves, so the shares shrink from level to level, which keeps the beam about equally wide.
fn Beam.expand_level(edit self, level: Size, levels_left: Size, edit plan: Plan) -> Tableau? {
  reserved = @moves_left - @moves_left / (levels_left + 1) * 2
  var first: Tableau? = none, kept = 0
  for candidate in @take_level(level) {
    if kept == @width or (kept > 0 and @moves_left <= reserved) { break }
    tableau = candidate.tableau(edit plan)
    (row, scale) = (tableau.rows[candidate.move.target], tableau.scales[candidate.move.target])
    if scale.abs() > plan.machine.headroom.largest_scale(row) { continue }
    if not can_finish(tableau) { continue }
    if first is none { first = tableau }
    kept += 1
    if @moves_left > 0 { @expand(Node(tableau, candidate.score), edit plan) }
  }

  first
}

// This bounds the search's memory, whatever its budget.
const max_width = 30_000

// Searches from `start`, the products at `points`. Plain elimination competes too, from the start
// and from each level's best state. So there's usually a result even if the budget runs out, or the
// beam meets a dead end. Its moves aren't counted. Of all the untanglings that are finished and
// that fit, the cheapest wins, and then the one with the fewest temporaries.
pub fn plain_search(
  start: Tableau,
  points: [Point],
  machine: Machine,
  budget: Size,
  fits: fn([Move]) -> Bool = always_fits,
) -> Outcome {
  (top, goal) = (start.entry_count(), points.size)
  var plan = Plan(machine), waypoints: List<Tableau> = [start]
  var beam = Beam {
    outlook: Outlook(points, machine.costs),
    width: (budget / (4 * top * goal)).clamp(16, max_width),
    tries: if machine.headroom.is_ample() { 1 } else { 64 },
    levels: List.filled_by(top + 1, _ => Level {}),
    moves_left: budget,
  }

  beam.expand(Node(start, 0.0), edit plan)
  for level in reverse goal + 1..top {
    if beam.expand_level(level, level - goal, edit plan) is some(best) { waypoints.push(best) }
  }

  var finished =
    beam.take_level(goal).first_items(beam.width).map(candidate => candidate.tableau(edit plan))
  for unfinished in waypoints {
    var tableau = unfinished
    if finish_plainly(edit tableau, edit plan) { finished.push(tableau) }
  }

  finished.retain(tableau => fits(tableau.moves))
  untanglings = finished.map(tableau => Untangling {
    moves: tableau.moves,
    cost: tableau.cost + tableau.scales.sum(scale => unscaling_cost(scale, machine.costs)),
  })

  cheapest = untanglings.min_by(found => {
    steps = start.sketch(found.moves, machine).steps
    (found.cost, Set.of(steps.map(step => step.target).filter(buffer => buffer >= goal)).size)
  })

  Outcome { cheapest, tried: budget - beam.moves_left }
}
