// The forms that a recipe starts and ends with, and the numbers that they stand for.
import ../meaning { are_below, assembled, held }
import ./forms { all_sized, value, values }

// A form with a 1 at `position`, or with only zeros if that's out of range.
pub spec fn single(size: Int, position: Int) -> [Int] {
  claim result.size == max(size, 0)

  if size <= 0 {
    []
  } else {
    single(size - 1, position) + [if size - 1 == position { 1 } else { 0 }]
  }
}

pub spec fn singles(size: Int) -> [[Int]] {
  range_list(0, size).map(position => single(size, position))
}

pub spec fn scaled(factor: Int, numbers: [Int]) -> [Int] {
  claim result.size == numbers.size

  last = numbers.last() else return []
  scaled(factor, numbers[..numbers.size - 1]) + [factor * last]
}

// Each of `left` times each of `right`, row by row.
pub spec fn outer(left: [Int], right: [Int]) -> [Int] {
  claim result.size == left.size * right.size

  last = left.last() else return []
  outer(left[..left.size - 1], right) + scaled(last, right)
}

// The form over `outer` that sums the products whose positions add up to `power`.
pub spec fn diagonal(rows: Int, columns: Int, power: Int) -> [Int] {
  claim if rows >= 0 and columns >= 0 { result.size == rows * columns }

  if rows <= 0 {
    []
  } else {
    diagonal(rows - 1, columns, power) + single(columns, power - (rows - 1))
  }
}

pub spec fn diagonals(rows: Int, columns: Int, count: Int) -> [[Int]] {
  claim result.size == max(count, 0)

  if count <= 0 {
    []
  } else {
    diagonals(rows, columns, count - 1) + [diagonal(rows, columns, count - 1)]
  }
}

proof fn value_of_single(size: Int, position: Int, x: [Int]) {
  claim value(single(size, position), x) == if position < size { held(x, position) } else { 0 }

  if size > 0 { value_of_single(size - 1, position, x) }
}

pub proof fn values_of_singles(x: [Int]) {
  claim values(singles(x.size), x) == x
  claim all_sized(singles(x.size), x.size)

  prove every at in 0..x.size { value(single(x.size, at), x) == x[at] } by {
    value_of_single(x.size, at, x)
  }
}

proof fn value_ignores_rest(form: [Int], x: [Int], rest: [Int]) {
  require form.size <= x.size
  claim value(form, x + rest) == value(form, x)

  if form.size > 0 { value_ignores_rest(form[..form.size - 1], x, rest) }
}

proof fn value_of_joined(front: [Int], back: [Int], x: [Int], y: [Int]) {
  require front.size == x.size
  claim value(front + back, x + y) == value(front, x) + value(back, y)

  if back.size > 0 { value_of_joined(front, back[..back.size - 1], x, y) }
}

proof fn items_of_scaled(factor: Int, numbers: [Int], at: Int) {
  claim held(scaled(factor, numbers), at) == factor * held(numbers, at)

  if numbers.size > 0 { items_of_scaled(factor, numbers[..numbers.size - 1], at) }
}

proof fn value_of_scaled(factor: Int, form: [Int], multiple: Int, x: [Int]) {
  claim value(scaled(factor, form), scaled(multiple, x)) == factor * multiple * value(form, x)

  if form.size > 0 {
    at = form.size - 1
    value_of_scaled(factor, form[..at], multiple, x)
    items_of_scaled(multiple, x, at)
  }
}

// Multiplying two forms multiplies their values.
pub proof fn value_of_outer(left: [Int], right: [Int], a: [Int], b: [Int]) {
  require left.size == a.size, right.size == b.size
  claim value(outer(left, right), outer(a, b)) == value(left, a) * value(right, b)

  if left.size > 0 {
    at = left.size - 1
    value_of_outer(left[..at], right, a[..at], b)
    value_of_joined(
      outer(left[..at], right),
      scaled(left[at], right),
      outer(a[..at], b),
      scaled(a[at], b),
    )
    value_of_scaled(left[at], right, a[at], b)
    value_ignores_rest(left[..at], a[..at], [a[at]])
  }
}

pub proof fn outer_is_below(a: [Int], b: [Int], base: Int) {
  require are_below(a, base), are_below(b, base)
  claim are_below(outer(a, b), base * base)

  last = a.last() else return
  outer_is_below(a[..a.size - 1], b, base)
  prove every at in 0..b.size { 0 <= scaled(last, b)[at] < base * base }
}

// A coefficient of the product of two polynomials.
spec fn coefficient(a: [Int], b: [Int], power: Int) -> Int {
  last = a.last() else return 0
  coefficient(a[..a.size - 1], b, power) + last * held(b, power - (a.size - 1))
}

proof fn value_of_diagonal(a: [Int], b: [Int], power: Int) {
  claim value(diagonal(a.size, b.size, power), outer(a, b)) == coefficient(a, b, power)

  last = a.last() else return
  at = a.size - 1
  value_of_diagonal(a[..at], b, power)
  value_of_joined(
    diagonal(at, b.size, power),
    single(b.size, power - at),
    outer(a[..at], b),
    scaled(last, b),
  )
  value_of_single(b.size, power - at, scaled(last, b))
  items_of_scaled(last, b, power - at)
}

// The first `count` terms of that product, at `base`.
spec fn partial_product(a: [Int], b: [Int], base: Int, count: Int) -> Int {
  if count <= 0 { return 0 }
  partial_product(a, b, base, count - 1) + coefficient(a, b, count - 1) * base.power(count - 1)
}

proof fn power_of_sum(base: Int, low: Int, high: Int) {
  require low >= 0, high >= 0
  claim base.power(low + high) == base.power(low) * base.power(high)

  if high > 0 { power_of_sum(base, low, high - 1) }
}

// The top piece of `a` adds a shifted multiple of `b`.
proof fn top_piece_adds(a: [Int], b: [Int], base: Int, count: Int) {
  require a.size > 0
  claim partial_product(a, b, base, count)
    == partial_product(a[..a.size - 1], b, base, count)
      + a[a.size - 1] * base.power(a.size - 1)
        * assembled(b[..min(max(count - (a.size - 1), 0), b.size)], base)

  if count <= 0 { return }
  top_piece_adds(a, b, base, count - 1)
  at = count - a.size
  if 0 <= at < b.size {
    power_of_sum(base, a.size - 1, at)
    prove assembled(b[..at + 1], base) == assembled(b[..at], base) + b[at] * base.power(at)
  }
}

proof fn whole_product(a: [Int], b: [Int], base: Int, count: Int) {
  require count >= a.size + b.size - 1
  claim partial_product(a, b, base, count) == assembled(a, base) * assembled(b, base)

  if a.size == 0 {
    nothing_times(b, base, count)
  } else {
    whole_product(a[..a.size - 1], b, base, count)
    top_piece_adds(a, b, base, count)
  }
}

proof fn nothing_times(b: [Int], base: Int, count: Int) {
  claim partial_product([], b, base, count) == 0

  if count > 0 { nothing_times(b, base, count - 1) }
}

proof fn assembled_diagonals(a: [Int], b: [Int], base: Int, count: Int) {
  claim assembled(values(diagonals(a.size, b.size, count), outer(a, b)), base)
    == partial_product(a, b, base, count)

  if count <= 0 { return }
  assembled_diagonals(a, b, base, count - 1)
  value_of_diagonal(a, b, count - 1)
}

pub proof fn diagonals_make_product(a: [Int], b: [Int], base: Int) {
  claim assembled(values(diagonals(a.size, b.size, a.size + b.size - 1), outer(a, b)), base)
    == assembled(a, base) * assembled(b, base)

  assembled_diagonals(a, b, base, a.size + b.size - 1)
  whole_product(a, b, base, a.size + b.size - 1)
}

proof fn coefficient_is_not_negative(a: [Int], b: [Int], base: Int, power: Int) {
  require are_below(a, base), are_below(b, base)
  claim coefficient(a, b, power) >= 0

  if a.size > 0 { coefficient_is_not_negative(a[..a.size - 1], b, base, power) }
}

pub proof fn diagonals_are_not_negative(a: [Int], b: [Int], base: Int, count: Int) {
  require are_below(a, base), are_below(b, base)
  claim every form in diagonals(a.size, b.size, count) { value(form, outer(a, b)) >= 0 }

  if count <= 0 { return }
  diagonals_are_not_negative(a, b, base, count - 1)
  value_of_diagonal(a, b, count - 1)
  coefficient_is_not_negative(a, b, base, count - 1)
}
