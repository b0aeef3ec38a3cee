// The state of an untangling partway through, and the steps of a finished one.
import ./costs { Costs }
import ./machine { Machine }
import ./plan { Plan, Scaled, Stash, Supply, Tactic }
import ./point { Point }
import ./program { Step }
import ./row { Cancellation, Row, odd_part }
import ./sketch { Sketch }
import ./temporaries { pack_temporaries }

// Cancels the entry that the target's row has in a column, by a multiple of the source's row.
pub data Move { target: u8, source: u8, column: u8, tactic: Tactic }

// Product buffer i holds `rows[i]` times `scales[i]`.
pub type Tableau {
  pub readonly rows: List<Frozen<Row>>,
  pub readonly scales: List<Int>,
  pub readonly stash: Stash = Stash {},
  pub readonly moves: List<Move> = [],
  pub readonly cost: Int = 0,
}

// The products at these points, or none if their weights are too large.
pub fn Tableau.of(points: [Point]) -> Tableau? {
  var rows = List<Frozen<Row>>()
  for point in points {
    rows.push(Frozen.of(try Row.of(try point.weights(points.size))))
  }

  Tableau { rows, scales: List.filled(points.size, 1) }
}

pub fn Tableau.entry_count(self) -> Size { @rows.sum(row => row.support.count_ones()) }

fn Tableau.scaled(self, buffer: Size) -> Scaled { Scaled { buffer, scale: @scales[buffer] } }

pub fn Tableau.plan_move(self, move: Move, cancellation: Cancellation, edit plan: Plan) -> Bool {
  plan.start(@scaled(move.target), @scaled(move.source), @stash)
  plan.cancel(@rows[move.target], @rows[move.source], cancellation, move.tactic)
}

// Makes a move that the search found, and leaves its steps in `plan`.
pub fn Tableau.apply(edit self, move: Move, edit plan: Plan) {
  var reduced = Row.empty()
  cancellation = reduced.set_to_reduced(@rows[move.target], @rows[move.source], move.column)
    else panic("an offered move is too wide")
  if not @plan_move(move, cancellation, edit plan) { panic("an offered move doesn't apply") }

  @rows[move.target] = Frozen.of(reduced)
  @scales[move.target] = plan.target.scale
  @scales[move.source] = plan.source.scale
  @stash = plan.stash
  @moves.push(move)
  @cost += plan.cost
}

// What it would cost to remove a scale with no help from other moves.
pub inline fn unscaling_cost(scale: Int, costs: Costs) -> Int {
  costs.divide * Int(odd_part(scale) > 1) + costs.shift * Int(scale % 2 == 0)
}

// Makes moves that leave one entry in each row, and then removes the scales. The steps have as few
// temporaries as they can.
pub fn Tableau.sketch(self, moves: [Move], machine: Machine) -> Sketch {
  var tableau = copy self
  var plan = Plan(machine), steps = List<Step>(), outputs = List<Size>.filled(tableau.rows.size, 0)
  for move in moves {
    tableau.apply(move, edit plan)
    steps.extend(plan.steps)
  }

  for buffer, row in tableau.rows {
    plan.start(tableau.scaled(buffer), tableau.scaled(buffer), tableau.stash)
    plan.unscale()
    steps.extend(plan.steps)
    outputs[row.support.trailing_zeros()] = buffer
  }

  Sketch(pack_temporaries(steps, tableau.rows.size), outputs)
}
