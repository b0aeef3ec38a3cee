// The ways to multiply a cancellation's target by an odd number. Only Horner's rule works without
// fused steps.
part of plan

// Multiplies the target by an odd number, by Horner's rule in a temporary.
fn Plan.multiply_by_digits(edit self, factor: Int) {
  temporary = @machine.product_count + @claim_temporary()
  target = @target.buffer
  var sum = target, above: Int? = none
  for digit in Digits(factor) {
    if above is some(exponent) {
      var term = Term { buffer: sum, bits: exponent - digit.exponent }
      if not @machine.usable.save_on_shift(@machine.costs, term.bits, 1) {
        @write(temporary, @machine.costs.left_shift(sum, term.bits))
        term = Term { buffer: temporary }
      }

      sum = if digit.exponent == 0 { target } else { temporary }
      @write(sum, combination(term, Term { buffer: target }, digit.is_negative))
    }

    above = digit.exponent
  }
}

// Multiplies the target by an odd number, as itself plus a multiple of its double.
fn Plan.multiply_by_double(edit self, factor: Int) {
  temporary = @machine.product_count + @claim_temporary()
  @write(temporary, @machine.costs.left_shift(@target.buffer, 1))
  @write(@target.buffer, :add_multiple(@target.buffer, temporary, factor / 2))
}

// Multiplies the target by each 2^k + 1 or 2^k - 1, with no temporary.
fn Plan.multiply_in_place(edit self, factors: [Digit]) {
  target = Term { buffer: @target.buffer }
  for factor in factors {
    @write(
      target.buffer,
      combination(Term { ..target, bits: factor.exponent }, target, factor.is_negative),
    )
  }
}

// Multiplies the target by an odd number, in the cheapest way. It returns false if there's none.
fn Plan.multiply_target(edit self, factor: Int) -> Bool {
  (costs, usable, out_of_reach) = (@machine.costs, @machine.usable, Int.max_value())
  var by_digits = out_of_reach, by_double = out_of_reach
  if @machine.temporaries > 0 {
    by_digits = (Digits(factor).size() - 1)
      * min(costs.shift + costs.add, usable.add_shifted else out_of_reach)
    if usable.add_multiple is some(cost) and factor > 3 {
      by_double = min(costs.add, costs.shift) + cost
    }
  }

  if usable.add_shifted is some(cost)
      and two_digit_factors(factor) is some(factors)
      and factors.size * cost <= min(by_digits, by_double) {
    @multiply_in_place(factors)
  } else if by_double < by_digits {
    @multiply_by_double(factor)
  } else if by_digits < out_of_reach {
    @multiply_by_digits(factor)
  } else {
    return false
  }

  @target.scale *= factor
  true
}
