// Why the lanes' sums add up to the columns of a long multiplication, and those to the product.
part of digit_products

// The digits' products that belong in a column, for the left digits from `first` up to `end`.
spec fn column(left: [u64], right: [u64], power: Int, first: Int, end: Int) -> Int {
  decreases end - first

  if end <= first { return 0 }
  column(left, right, power, first, end - 1)
    + digit_of(left, end - 1) * digit_of(right, power - (end - 1))
}

spec fn is_in_lanes(vectors: [Vector], number: [u64]) -> Bool {
  every at in 0..vectors.size {
    every k in 0..lanes {
      vectors[at][k] == digit_of(number, k * vectors.size + (vectors.size - 1 - at))
    }
  }
}

spec fn is_padded(digits: [Digit], number: [u64]) -> Bool {
  (digits.size - 2 * tile) * digit_bits >= 64 * number.size
    and every at in 0..digits.size { digits[at] == digit_of(number, at - tile) }
}

spec fn lane_sum(left: [Vector], right: [Digit], r: Int, k: Int, count: Int) -> Int {
  claim 0 <= result <= max(count, 0) * (1 << (2 * digit_bits))

  if not (0 < count <= left.size and 0 <= r <= right.size - count and 0 <= k < lanes) { return 0 }
  lane_sum(left, right, r, k, count - 1) + Int(left[count - 1][k]) * Int(right[count - 1 + r])
}

spec fn are_lane_sums(sums: TileSums, left: [Vector], right: [Digit], count: Int) -> Bool {
  every r in 0..tile {
    every k in 0..lanes { sums[r][k] == lane_sum(left, right, r, k, count) }
  }
}

spec fn in_tile(sums: TileSums, r: Int, k: Int) -> Int {
  if 0 <= r < tile and 0 <= k < lanes { Int(sums[r][k]) } else { 0 }
}

// What a tile's first `count` lanes have for the column that's this far above the tile's start.
spec fn from_tile(sums: TileSums, stretch: Int, offset: Int, count: Int) -> Int {
  if count <= 0 { return 0 }
  from_tile(sums, stretch, offset, count - 1)
    + in_tile(sums, offset - (count - 1) * stretch, count - 1)
}

// What the first `count` lanes have for a column, once each has worked out `done` of its own.
spec fn gathered(
  left: [u64],
  right: [u64],
  stretch: Int,
  done: Int,
  power: Int,
  count: Int,
) -> Int {
  if count <= 0 { return 0 }
  first = (count - 1) * stretch
  gathered(left, right, stretch, done, power, count - 1)
    + if power - first < done { column(left, right, power, first, first + stretch) } else { 0 }
}

spec fn are_lane_columns(
  sums: TileSums,
  left: [u64],
  right: [u64],
  stretch: Int,
  power: Int,
) -> Bool {
  every r in 0..tile {
    every k in 0..lanes {
      sums[r][k] == column(left, right, k * stretch + power + r, k * stretch, k * stretch + stretch)
    }
  }
}

proof fn column_joins(left: [u64], right: [u64], power: Int, first: Int, middle: Int, end: Int) {
  require first <= middle <= end
  decreases end - middle
  claim column(left, right, power, first, end)
    == column(left, right, power, first, middle) + column(left, right, power, middle, end)

  if middle < end { column_joins(left, right, power, first, middle, end - 1) }
}

// These left digits meet only the zeros past the ends of the right ones.
proof fn column_misses(left: [u64], right: [u64], power: Int, first: Int, end: Int) {
  require end <= first or power < first or (power - (end - 1)) * digit_bits >= 64 * right.size
  decreases end - first
  claim column(left, right, power, first, end) == 0

  if first < end { column_misses(left, right, power, first, end - 1) }
}

proof fn lane_is_column(
  vectors: [Vector],
  digits: [Digit],
  r: Int,
  k: Int,
  count: Int,
  left: [u64],
  right: [u64],
  power: Int,
  end: Int,
) {
  require 0 <= count <= vectors.size, 0 <= r <= digits.size - count, 0 <= k < lanes
  require every at in 0..count { vectors[at][k] == digit_of(left, end - 1 - at) }
  require every at in 0..count { digits[at + r] == digit_of(right, power - (end - 1 - at)) }
  claim lane_sum(vectors, digits, r, k, count) == column(left, right, power, end - count, end)

  if count == 0 { return }
  lane_is_column(vectors, digits, r, k, count - 1, left, right, power, end)
  column_joins(left, right, power, end - count, end - count + 1, end)
}

// The vectors that a tile leaves out would only have met zeros.
proof fn tile_has_columns(
  sums: TileSums,
  vectors: [Vector],
  digits: [Digit],
  left: [u64],
  right: [u64],
  power: Int,
  first: Int,
  end: Int,
) {
  require is_in_lanes(vectors, left), is_padded(digits, right)

  spec stretch = vectors.size
  spec offset = power - (stretch - 1)

  require first == max(-offset - (tile - 1), 0),
    end == min(digits.size - 2 * tile - offset, stretch),
    first <= end

  spec met = digits[tile + first + offset..2 * tile + end + offset - 1]

  require are_lane_sums(sums, vectors[first..end], met, end - first)

  claim are_lane_columns(sums, left, right, stretch, power)

  prove every r in 0..tile {
    every k in 0..lanes {
      sums[r][k] == column(left, right, k * stretch + power + r, k * stretch, k * stretch + stretch)
    }
  } by {
    (bottom, top) = (k * stretch, k * stretch + stretch)
    at = bottom + power + r
    lane_is_column(vectors[first..end], met, r, k, end - first, left, right, at, top - first)
    column_misses(left, right, at, top - first, top)
    column_joins(left, right, at, bottom, top - first, top)
  }
}

proof fn nothing_gathered(left: [u64], right: [u64], stretch: Int, count: Int) {
  claim every at: Size { gathered(left, right, stretch, 0, at, count) == 0 }

  if count <= 0 { return }
  nothing_gathered(left, right, stretch, count - 1)
}

proof fn tile_is_gathered(
  sums: TileSums,
  left: [u64],
  right: [u64],
  stretch: Int,
  power: Int,
  count: Int,
) {
  require are_lane_columns(sums, left, right, stretch, power), count <= lanes
  claim every at: Size {
    gathered(left, right, stretch, power + tile, at, count)
      == gathered(left, right, stretch, power, at, count)
        + from_tile(sums, stretch, at - power, count)
  }

  if count > 0 {
    tile_is_gathered(sums, left, right, stretch, power, count - 1)
  }
}

proof fn all_gathered(left: [u64], right: [u64], stretch: Int, done: Int, count: Int) {
  require stretch >= 0, count >= 0, (done - (stretch - 1)) * digit_bits >= 64 * right.size
  claim every at: Size {
    gathered(left, right, stretch, done, at, count) == column(left, right, at, 0, count * stretch)
  }

  if count == 0 { return }
  all_gathered(left, right, stretch, done, count - 1)
  first = (count - 1) * stretch
  prove every at: Size {
    gathered(left, right, stretch, done, at, count) == column(left, right, at, 0, count * stretch)
  } by {
    column_joins(left, right, at, 0, first, first + stretch)
    if at - first >= done { column_misses(left, right, at, first, first + stretch) }
  }
}

// The value of the first `count` columns, for the lowest `rows` of the left digits.
spec fn rows_value(left: [u64], right: [u64], rows: Int, count: Int) -> Int {
  claim if rows <= 0 { result == 0 }

  if count <= 0 { return 0 }
  rows_value(left, right, rows, count - 1)
    + column(left, right, count - 1, 0, rows) * digit_place(count - 1)
}

proof fn digit_place_of_sum(low: Int, high: Int) {
  require low >= 0, high >= 0
  claim digit_place(low + high) == digit_place(low) * digit_place(high)

  if high > 0 { digit_place_of_sum(low, high - 1) }
}

proof fn one_more_row(left: [u64], right: [u64], row: Int, count: Int) {
  require row >= 0
  claim rows_value(left, right, row + 1, count)
    == rows_value(left, right, row, count)
      + digit_of(left, row) * digit_place(row) * digits_value(right, count - row)

  if count <= 0 { return }
  one_more_row(left, right, row, count - 1)
  if count > row { digit_place_of_sum(row, count - 1 - row) }
}

proof fn all_rows(left: [u64], right: [u64], rows: Int, count: Int) {
  require (count - rows) * digit_bits >= 64 * right.size
  claim rows_value(left, right, rows, count) == digits_value(left, rows) * unsigned(right)

  if rows <= 0 { return }
  all_rows(left, right, rows - 1, count)
  one_more_row(left, right, rows - 1, count)
  all_digits(right, count - (rows - 1))
}

proof fn columns_are_rows(columns: [u64], left: [u64], right: [u64], rows: Int) {
  require every at in 0..columns.size { columns[at] == column(left, right, at, 0, rows) }
  claim columns_value(columns) == rows_value(left, right, rows, columns.size)

  if columns.size > 0 {
    columns_are_rows(columns[..columns.size - 1], left, right, rows)
  }
}

proof fn columns_make_product(columns: [u64], left: [u64], right: [u64], rows: Int) {
  require rows * digit_bits >= 64 * left.size, (columns.size - rows) * digit_bits >= 64 * right.size
  require every at in 0..columns.size { columns[at] == column(left, right, at, 0, rows) }
  claim columns_value(columns) == unsigned(left) * unsigned(right)

  columns_are_rows(columns, left, right, rows)
  all_rows(left, right, rows, columns.size)
  all_digits(left, rows)
}
