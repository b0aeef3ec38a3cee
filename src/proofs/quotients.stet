// Why multiplying by an inverse divides a multiple of an odd number.
import ../numbers { place, radix, signed, unsigned, wraps_to }

// A number times its inverse is 1, in as many bits as these rounds of Newton's method get right.
pub spec fn is_right_after(rounds: Int, product: u64) -> Bool {
  match rounds {
    0 => product % 8 == 1
    1 => product % 64 == 1
    2 => product % (1 << 12) == 1
    3 => product % (1 << 24) == 1
    4 => product % (1 << 48) == 1
    else => product == 1
  }
}

pub proof fn odd_square(odd: u64) {
  claim if odd % 2 == 1 { is_right_after(0, odd *% odd) }

  low = Int(odd) % 8
  prove if low % 2 == 1 { low * low % 8 == 1 }
}

proof fn regrouped(a: u64, b: u64, c: u64) { claim a *% (b *% c) == (a *% b) *% c }

// An error of e becomes one of e squared.
proof fn error_is_squared(product: u64, unit: Int) {
  require unit > 1, product % unit == 1
  claim product *% (2 -% product)
    == (1 - unit * unit * (product / unit) * (product / unit)).floor_mod(radix())
}

pub proof fn newton_step(odd: u64, inverse: u64, round: Int) {
  require 0 <= round < 5
  claim if is_right_after(round, odd *% inverse) {
    is_right_after(round + 1, odd *% (inverse *% (2 -% (odd *% inverse))))
  }

  product = odd *% inverse
  if not is_right_after(round, product) { return }
  regrouped(odd, inverse, 2 -% product)
  match round {
    0 => error_is_squared(product, 8)
    1 => error_is_squared(product, 64)
    2 => error_is_squared(product, 1 << 12)
    3 => error_is_squared(product, 1 << 24)
    else => error_is_squared(product, 1 << 48)
  }
}

pub proof fn quotient_word(word: u64, divisor: u64, inverse: u64) {
  require divisor *% inverse == 1
  claim (word *% inverse) * divisor == word + (word *% inverse).mul_high(divisor) * radix()
  claim (word *% inverse).mul_high(divisor) < u64.max_value()

  regrouped(word, inverse, divisor)
}

// An odd factor doesn't help a number to end in words of zeros.
proof fn cancel_divisor(x: Int, divisor: u64, inverse: u64, multiple: Int, count: Int) {
  require divisor *% inverse == 1, count >= 0, x * divisor == multiple * place(count)
  claim x == x / place(count) * place(count)

  if count == 0 { return }
  high = divisor * inverse / radix()
  prove divisor * inverse == 1 + high * radix()
  rest = multiple * place(count - 1) * inverse - x * high
  cancel_divisor(rest, divisor, inverse, multiple, count - 1)
  prove x == rest / place(count - 1) * place(count)
}

pub proof fn is_quotient(dividend: [u64], quotient: [u64], divisor: u64, inverse: u64, owed: u64) {
  require divisor *% inverse == 1, dividend.size == quotient.size
  require unsigned(quotient) * divisor == unsigned(dividend) + owed * place(dividend.size)
  claim if signed(dividend) % divisor == 0 { wraps_to(signed(dividend) / divisor, quotient) }

  if signed(dividend) % divisor != 0 { return }
  error = signed(dividend) / divisor - unsigned(quotient)
  sign = if signed(dividend) < 0 { 1 } else { 0 }
  cancel_divisor(error, divisor, inverse, -(owed + sign), dividend.size)
}
