// Plain ways to list a tableau's moves and to finish one, which write every step of every plan.
import ./plan { Plan, Supply, Tactic }
import ./row { Cancellation, Row, odd_part }
import ./tableau { Move, Tableau, unscaling_cost }

fn shifts_source(plan: Plan) -> Bool {
  plan.steps.any(step => step.target == plan.source.buffer and step.operation is not :divide(_, _))
}

// Plans a cancellation by each tactic that applies, and passes on the move with its plan.
pub fn each_tactic(
  tableau: Tableau,
  target: Size,
  source: Size,
  column: Size,
  cancellation: Cancellation,
  edit plan: Plan,
  visit: fn(Move, Plan),
) {
  for target_choice in 0..=Int(odd_part(tableau.scales[target]) > 1) {
    for source_choice in 0..=Int(odd_part(tableau.scales[source]) > 1) {
      for shifts_target in [false, true] {
        for supply in Supply.all {
          tactic = Tactic {
            divides_target: target_choice == 1,
            divides_source: source_choice == 1,
            shifts_target,
            supply,
          }

          move = Move { target: u8(target), source: u8(source), column: u8(column), tactic }
          if not tableau.plan_move(move, cancellation, edit plan) { continue }
          visit(move, plan)

          // If the source's multiples were all at hand, the other supplies are no better.
          if supply is :in_place and not shifts_source(plan) { break }
        }
      }
    }
  }
}

// Makes a cancellation by its cheapest tactic. It returns false if none applies.
fn cancel(
  edit tableau: Tableau,
  target: Size,
  source: Size,
  column: Size,
  edit plan: Plan,
) -> Bool {
  if tableau.rows[target].entries[column] == 0 { return true }

  var reduced = Row.empty(), best: Move? = none, lowest = Int.max_value()
  cancellation =
    reduced.set_to_reduced(tableau.rows[target], tableau.rows[source], column) else return false
  each_tactic(tableau, target, source, column, cancellation, edit plan, (move, planned) => {
    if planned.target.scale.abs() > planned.machine.headroom.largest_scale(reduced) { return }

    costs = planned.machine.costs
    cost = planned.cost
      + unscaling_cost(planned.target.scale, costs)
      + unscaling_cost(planned.source.scale, costs)
    if cost < lowest { (best, lowest) = (move, cost) }
  })

  tableau.apply(best else return false, edit plan)
  true
}

// A row's first or last entry, whichever is smaller. Cancelling at the ends keeps numbers small.
fn pivot_column(row: Row) -> Size {
  (first, last) = (row.support.trailing_zeros(), row.support.bit_width() - 1)
  if row.entries[last].abs() < row.entries[first].abs() { last } else { first }
}

// Finishes by Gaussian elimination, with no search. It returns false if that needs a temporary that
// there isn't, or makes a value too wide.
pub fn finish_plainly(edit tableau: Tableau, edit plan: Plan) -> Bool {
  var waiting = List.filled_by(tableau.rows.size, buffer => buffer), pivots = List<(Size, Size)>()
  while waiting.find_min_by(at => (tableau.rows[at].support.count_ones(), tableau.rows[at].bits))
      is some(next) {
    source = waiting.remove(next)
    column = pivot_column(tableau.rows[source])
    for target in waiting {
      if not cancel(edit tableau, target, source, column, edit plan) { return false }
    }

    pivots.push((source, column))
  }

  while pivots.pop() is some((source, column)) {
    for (target, _) in pivots {
      if not cancel(edit tableau, target, source, column, edit plan) { return false }
    }
  }

  true
}
