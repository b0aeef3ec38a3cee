// Writes a number as a sum of few powers of two, so that shifts and additions can multiply by it.

pub data Digit { exponent: Int, is_negative: Bool }

// The digits of the non-adjacent form, highest first. No other signed form has fewer, and the
// highest is always positive. Each mask has a bit for each digit.
pub type Digits { all: Int, negative: Int }

pub fn Digits.new(number: Int) -> Digits {
  require 0 <= number < 1 << 61

  half = number >> 1
  all = half ^ (number + half)
  Digits { all, negative: half & all }
}

pub fn Digits.size(self) -> Int { @all.count_ones() }

// A bit for the exponent of each digit.
pub fn Digits.places(self) -> u64 { u64(@all) }

pub Digits is Iterator {
  fn next(edit self) -> Digit? {
    if @all == 0 { return none }

    exponent = 63 - @all.leading_zeros()
    @all ^= 1 << exponent
    Digit { exponent, is_negative: ((@negative >> exponent) & 1) == 1 }
  }
}

// Writes an odd number as a product of numbers 2^k + 1 and 2^k - 1, each as its k and the sign of
// its 1. It always takes out the largest, and returns none if that leads nowhere.
pub fn two_digit_factors(number: Int) -> List<Digit>? {
  var factors = List<Digit>(), rest = number, exponent = number.bit_width()
  while rest > 1 {
    if exponent < 2 { return none }
    if rest % ((1 << exponent) + 1) == 0 {
      rest /= (1 << exponent) + 1
      factors.push(Digit { exponent, is_negative: false })
    } else if rest % ((1 << exponent) - 1) == 0 {
      rest /= (1 << exponent) - 1
      factors.push(Digit { exponent, is_negative: true })
    } else {
      exponent -= 1
    }
  }

  factors
}

expect two_digit_factors(3) == [Digit { exponent: 2, is_negative: true }]
expect two_digit_factors(63 * 63 * 5)?.size == 3
expect two_digit_factors(3 * 19) is none

test "the digits add up to the number, and no two are adjacent" (number: u32) {
  digits = Digits(number).list()
  expect digits.sum(digit => (if digit.is_negative { -1 } else { 1 }) << digit.exponent) == number
  for at in 1..digits.size { expect digits[at].exponent < digits[at - 1].exponent - 1 }
}
