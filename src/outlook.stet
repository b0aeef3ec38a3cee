// Guesses how much an unfinished untangling has still to pay, so that the search can rank states.
// It only compares states with the same number of entries, so the one addition that each entry
// takes is left out. The factors here were fitted on shapes from 3 x 3 to 8 x 8. They only affect
// how good a recipe is found.
import ./costs { Costs }
import ./digits { Digits }
import ./point { Point }
import ./row { Cancellation, Row, odd_part }

// The matrix's determinant has to be divided away in the end. These are the prices of its odd part,
// by its logarithm, and of each factor of two.
pub type Outlook {
  per_odd_log: F64,
  per_two: F64,
  of_scales: [F64; 4],
  scale_fifths: [Int; 4],
  units: F64,
}

pub fn Outlook.new(points: [Point], costs: Costs) -> Outlook {
  var odd_log = 0.0, twos = 0
  for at, one in points {
    for other in points[..at] {
      factor = one.numerator * other.denominator - other.numerator * one.denominator
      odd_log += F64(odd_part(factor)).ln()
      twos += factor.trailing_zeros()
    }
  }

  // Only four points differ modulo 3, and three modulo 2. Each further one takes a division, or a
  // right shift.
  divisions = F64(costs.divide * max(points.size - 4, 0))
  shifts = F64(costs.shift * (points.size - 3))
  shift = 1.4 * F64(costs.shift)
  Outlook {
    per_odd_log: 0.6 * divisions / max(odd_log, 1.0),
    per_two: 1.4 * shifts / F64(max(twos, 1)),
    of_scales: [0.0, shift, F64(costs.divide), F64(costs.divide) + shift],
    scale_fifths: [0, 7 * costs.shift, 5 * costs.divide, 5 * costs.divide + 7 * costs.shift],
    units: F64(units_per_cost) / F64(max(max(costs.add, costs.shift), max(costs.divide, 1))),
  }
}

// An entry above 1 may take a shift to cancel, and each further digit takes an addition too.
pub simd fn row_outlook(row: Row, costs: Costs) -> F64 {
  var above_one = 0, digits = 0
  for entry in row.entries {
    above_one += Int(entry.abs() > 1)
    digits += Digits(entry.abs()).size()
  }

  further_digits = digits - row.support.count_ones()
  0.25 * F64(above_one * costs.shift) + F64(further_digits * (costs.shift + costs.add))
}

// Whether a scale has an odd factor to divide by, and whether it has a shift to undo.
pub type ScaleKind = u8 where it < 4

pub inline fn scale_kind(has_odd: Bool, has_twos: Bool) -> ScaleKind {
  u8(has_odd) * 2 + u8(has_twos)
}

pub inline fn kind_of(scale: Int) -> ScaleKind { scale_kind(odd_part(scale) > 1, scale % 2 == 0) }

pub inline fn Outlook.of_scale(self, kind: ScaleKind) -> F64 { @of_scales[kind] }

// Five times the sum of a cost and the outlooks of two scales, which is a whole number.
pub inline fn Outlook.fifths(self, cost: Int, one: ScaleKind, other: ScaleKind) -> Int {
  5 * cost + @scale_fifths[one] + @scale_fifths[other]
}

// A cancellation multiplies the determinant by `of_target`, and moves `scale` out of it.
pub data Growth { odd_log: F64, twos: F64 }

pub fn Growth.of(cancellation: Cancellation) -> Growth {
  (gained, lost) = (cancellation.of_target, cancellation.scale)
  Growth {
    odd_log: (F64(odd_part(gained)) / F64(odd_part(lost))).ln(),
    twos: F64(gained.trailing_zeros() - lost.trailing_zeros()),
  }
}

pub inline fn Outlook.of_growth(self, growth: Growth) -> F64 {
  @per_odd_log * growth.odd_log + @per_two * growth.twos
}

// The search picks which moves to score by whole numbers of a small unit. A rough score is the sum
// of two of these, so it's less than `rough_error` units from the exact one.
pub type Rough = i32

pub const rough_error = 3

// No score comes to 2^18 times the dearest cost, so rough ones can be added without overflow.
pub const units_per_cost = 512

pub inline fn Outlook.rough(self, score: F64) -> Rough {
  i32((score * @units).to_int(-(1 << 27), 1 << 27) else panic("a score is out of range"))
}

pub fn Outlook.exact(self, rough: Int) -> F64 { F64(rough) / @units }
