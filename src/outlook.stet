// Guesses how much an unfinished untangling has still to pay, so that the search can rank states.
// It only compares states with the same number of entries, so the one addition that each entry
// takes is left out. The factors here were fitted on shapes from 3 x 3 to 8 x 8. They only affect
// how good a recipe is found.
import ./costs { Costs }
import ./digits { Digits }
import ./point { Point }
import ./row { Cancellation, Row, odd_part }
import ./tableau { Tableau }

// The matrix's determinant has to be divided away in the end. These are the prices of its odd part,
// by its logarithm, and of each factor of two.
pub type Outlook { costs: Costs, per_odd_log: F64, per_two: F64 }

pub fn Outlook.new(points: [Point], costs: Costs) -> Outlook {
  var odd_log = 0.0, twos = 0
  for at, one in points {
    for other in points[..at] {
      factor = one.numerator * other.denominator - other.numerator * one.denominator
      odd_log += F64(odd_part(factor)).ln()
      twos += factor.trailing_zeros()
    }
  }

  // Only four points differ modulo 3, and three modulo 2. Each further one takes a division, or a
  // right shift.
  divisions = F64(costs.divide * max(points.size - 4, 0))
  shifts = F64(costs.shift * (points.size - 3))
  Outlook {
    costs,
    per_odd_log: 0.6 * divisions / max(odd_log, 1.0),
    per_two: 1.4 * shifts / F64(max(twos, 1)),
  }
}

// An entry above 1 may take a shift to cancel, and each further digit takes an addition too.
pub fn Outlook.of_row(self, row: Row) -> F64 {
  var above_one = 0, digits = 0
  for entry in row.entries {
    above_one += Int(entry.abs() > 1)
    digits += Digits(entry.abs()).size()
  }

  further_digits = digits - row.support.count_ones()
  0.25 * F64(above_one * @costs.shift) + F64(further_digits * (@costs.shift + @costs.add))
}

pub inline fn Outlook.of_scale(self, scale: Int) -> F64 {
  F64(@costs.divide * Int(odd_part(scale) > 1)) + 1.4 * F64(@costs.shift * Int(scale % 2 == 0))
}

// A cancellation multiplies the determinant by `of_target`, and moves `scale` out of it.
pub fn Outlook.of_determinant_change(self, cancellation: Cancellation) -> F64 {
  (gained, lost) = (cancellation.of_target, cancellation.scale)
  @per_odd_log * (F64(odd_part(gained)) / F64(odd_part(lost))).ln()
    + @per_two * F64(gained.trailing_zeros() - lost.trailing_zeros())
}

// Whether the rows could be finished without ever filling in a zero. That takes a row which can
// cancel a column from all the others that have it, then another among the rest, and so on.
pub fn can_finish(tableau: Tableau) -> Bool {
  var supports = tableau.rows.map(row => row.support)
  while supports.size > 1 {
    at = supports.find_where(pivot => clearable_columns(pivot, supports) != 0) else return false
    column = u64(1) << clearable_columns(supports[at], supports).trailing_zeros()
    _ = supports.swap_remove(at)
    for edit support in supports { support &= ~column }
  }

  true
}

fn clearable_columns(pivot: u64, supports: [u64]) -> u64 {
  var columns = pivot
  for support in supports {
    if (pivot & ~support) != 0 { columns &= ~support }
  }

  columns
}
