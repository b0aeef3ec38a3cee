// The state of an untangling partway through, and a plain way to finish one.
import ./costs { Costs }
import ./plan { Machine, Plan, Scaled, Stash, Supply, Tactic }
import ./point { Point }
import ./program { Step }
import ./row { Cancellation, Row, odd_part }

// Cancels the entry that the target's row has in a column, by a multiple of the source's row.
pub data Move { target: u8, source: u8, column: u8, tactic: Tactic }

// Product buffer i holds `rows[i]` times `scales[i]`.
pub type Tableau {
  pub readonly rows: List<Frozen<Row>>,
  pub readonly scales: List<Int>,
  pub readonly stash: Stash = Stash {},
  pub readonly moves: List<Move> = [],
  pub readonly cost: Int = 0,
}

// The products at these points, or none if their weights are too large.
pub fn Tableau.of(points: [Point]) -> Tableau? {
  var rows = List<Frozen<Row>>()
  for point in points {
    rows.push(Frozen.of(try Row.of(try point.weights(points.size))))
  }

  Tableau { rows, scales: List.filled(points.size, 1) }
}

pub fn Tableau.entry_count(self) -> Size { @rows.sum(row => row.support.count_ones()) }

fn Tableau.scaled(self, buffer: Size) -> Scaled { Scaled { buffer, scale: @scales[buffer] } }

fn Tableau.plan_move(self, move: Move, cancellation: Cancellation, edit plan: Plan) -> Bool {
  plan.start(@scaled(move.target), @scaled(move.source), @stash)
  plan.cancel(@rows[move.target], @rows[move.source], cancellation, move.tactic)
}

// Plans a cancellation by each tactic that applies, and passes on the move with its plan.
pub fn Tableau.each_tactic(
  self,
  target: Size,
  source: Size,
  column: Size,
  cancellation: Cancellation,
  edit plan: Plan,
  visit: fn(Move, Plan),
) {
  for target_choice in 0..=Int(odd_part(@scales[target]) > 1) {
    for source_choice in 0..=Int(odd_part(@scales[source]) > 1) {
      for shifts_target in [false, true] {
        for supply in Supply.all {
          tactic = Tactic {
            divides_target: target_choice == 1,
            divides_source: source_choice == 1,
            shifts_target,
            supply,
          }

          move = Move { target: u8(target), source: u8(source), column: u8(column), tactic }
          if not @plan_move(move, cancellation, edit plan) { continue }
          visit(move, plan)
          if not plan.needed_supply { break }
        }
      }
    }
  }
}

// Makes a move that `each_tactic` offered, and leaves its steps in `plan`.
pub fn Tableau.apply(edit self, move: Move, edit plan: Plan) {
  var reduced = Row.empty()
  cancellation = reduced.set_to_reduced(@rows[move.target], @rows[move.source], move.column)
    else panic("an offered move is too wide")
  if not @plan_move(move, cancellation, edit plan) { panic("an offered move doesn't apply") }

  @rows[move.target] = Frozen.of(reduced)
  @scales[move.target] = plan.target.scale
  @scales[move.source] = plan.source.scale
  @stash = plan.stash
  @moves.push(move)
  @cost += plan.cost
}

// What it would cost to remove a scale with no help from other moves.
pub inline fn unscaling_cost(scale: Int, costs: Costs) -> Int {
  costs.divide * Int(odd_part(scale) > 1) + costs.shift * Int(scale % 2 == 0)
}

// Makes a cancellation by its cheapest tactic. It returns false if none applies.
fn Tableau.cancel(edit self, target: Size, source: Size, column: Size, edit plan: Plan) -> Bool {
  if @rows[target].entries[column] == 0 { return true }

  var reduced = Row.empty(), best: Move? = none, lowest = Int.max_value()
  cancellation = reduced.set_to_reduced(@rows[target], @rows[source], column) else return false
  @each_tactic(target, source, column, cancellation, edit plan, (move, planned) => {
    costs = planned.machine.costs
    cost = planned.cost
      + unscaling_cost(planned.target.scale, costs)
      + unscaling_cost(planned.source.scale, costs)
    if cost < lowest { (best, lowest) = (move, cost) }
  })

  @apply(best else return false, edit plan)
  true
}

// A row's first or last entry, whichever is smaller. Cancelling at the ends keeps numbers small.
fn pivot_column(row: Row) -> Size {
  (first, last) = (row.support.trailing_zeros(), row.support.bit_width() - 1)
  if row.entries[last].abs() < row.entries[first].abs() { last } else { first }
}

// Finishes by Gaussian elimination, with no search. It returns false if that needs a temporary that
// there isn't, or makes a value too wide.
pub fn Tableau.finish_plainly(edit self, edit plan: Plan) -> Bool {
  var waiting = List.filled_by(@rows.size, buffer => buffer), pivots = List<(Size, Size)>()
  while waiting.find_min_by(at => (@rows[at].support.count_ones(), @rows[at].bits)) is some(next) {
    source = waiting.remove(next)
    column = pivot_column(@rows[source])
    for target in waiting {
      if not @cancel(target, source, column, edit plan) { return false }
    }

    pivots.push((source, column))
  }

  while pivots.pop() is some((source, column)) {
    for (target, _) in pivots {
      if not @cancel(target, source, column, edit plan) { return false }
    }
  }

  true
}

// The steps of a whole untangling, up to their signs, and the buffer that has each coefficient.
pub data Sketch { steps: List<Step>, outputs: List<Size> }

// Makes moves that leave one entry in each row, and then removes the scales.
pub fn Tableau.sketch(self, moves: [Move], machine: Machine) -> Sketch {
  var tableau = copy self
  var plan = Plan(machine), steps = List<Step>(), outputs = List<Size>.filled(tableau.rows.size, 0)
  for move in moves {
    tableau.apply(move, edit plan)
    steps.extend(plan.steps)
  }

  for buffer, row in tableau.rows {
    plan.start(tableau.scaled(buffer), tableau.scaled(buffer), tableau.stash)
    plan.unscale()
    steps.extend(plan.steps)
    outputs[row.support.trailing_zeros()] = buffer
  }

  Sketch { steps, outputs }
}
