// Why two signed numbers can be multiplied by taking their top words apart from the rest.
import ../numbers { place, radix, signed, unsigned, wraps_to }
import ./places { laps, one_more_word, part_changes, place_of_sum, signed_top }

// `after` is `before` with this amount added at `start`, less whatever is carried out of the top.
spec fn has_added(before: [u64], after: [u64], start: Int, amount: Int) -> Bool {
  0 <= start <= before.size == after.size
    and after[..start] == before[..start]
    and wraps_to(unsigned(before[start..]) + amount, after[start..])
}

proof fn added_at(before: [u64], after: [u64], start: Int, amount: Int) {
  require has_added(before, after, start, amount)
  claim unsigned(before) + amount * place(start)
    == unsigned(after)
      + laps(unsigned(before[start..]) + amount, after[start..]) * place(after.size)

  part_changes(before, after, start, after.size)
  place_of_sum(start, after.size - start)
}

// `corners` has the product of the low parts and that of the top words. The other two follow.
pub proof fn four_parts_make_product(
  left: [u64],
  right: [u64],
  corners: [u64],
  partial: [u64],
  product: [u64],
) {
  require left.size > 0, right.size == left.size, corners.size == 2 * left.size - 1

  spec size = left.size - 1
  spec low_left = unsigned(left[..size])
  spec low_right = unsigned(right[..size])

  require unsigned(corners[..2 * size]) == low_left * low_right
  require corners[2 * size] == left[size] *% right[size]
  require has_added(corners, partial, size, low_left * Int.wrap(right[size]))
  require has_added(partial, product, size, low_right * Int.wrap(left[size]))

  claim wraps_to(signed(left) * signed(right), product)

  signed_top(left)
  signed_top(right)
  one_more_word(corners, 2 * size)
  place_of_sum(size, size)
  first = low_left * Int.wrap(right[size])
  second = low_right * Int.wrap(left[size])
  added_at(corners, partial, size, first)
  added_at(partial, product, size, second)
  dropped = (Int.wrap(left[size]) * Int.wrap(right[size]) - corners[2 * size]) / radix()
  prove Int.wrap(left[size]) * Int.wrap(right[size]) == corners[2 * size] + dropped * radix()
  prove signed(left) * signed(right)
    == low_left * low_right
      + (first + second) * place(size)
      + Int.wrap(left[size]) * Int.wrap(right[size]) * place(2 * size)

  prove signed(left) * signed(right)
    == unsigned(corners) + (first + second) * place(size) + dropped * place(product.size)
}
