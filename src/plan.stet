// Turns one cancellation into steps. The steps ignore which sign each buffer ends up with, since
// that can be put right afterward for nothing. But a multiplied addition can't be turned around, so
// a machine with fused steps settles its signs as it goes.
import ./digits { Digit, Digits, two_digit_factors }
import ./machine { Machine, max_search_temporaries }
import ./program { Operation, Step, Term, combination }
import ./row { Cancellation, Row, odd_part }

// How to get at the multiples of the source that a cancellation needs.
pub type Supply =
  | in_place    // shift the source itself
  | temporary   // shift it into a temporary buffer
  | repeated    // add it several times
  | shifted     // shift it in each addition
  | multiplied  // multiply it in one addition

pub data Tactic {
  divides_target: Bool,  // first divide it by the odd part of its scale
  divides_source: Bool,
  shifts_target: Bool,  // line it up with the source
  supply: Supply,
}

// A buffer that holds a multiple of a row.
pub data Scaled { buffer: Size, scale: Int }

// For each temporary, the product buffer whose row it holds a multiple of.
pub data Stash {
  held: [Scaled?; max_search_temporaries] = [none; max_search_temporaries],
  newest: Size = 0,
}

// A target that would end up negative is negated for nothing, by turning a subtraction around.
type Negation = unwanted | wanted | made

// The search tries millions of plans, so it keeps one of these and fills it in again for each.
pub type Plan {
  pub readonly machine: Machine,
  pub readonly steps: List<Step> = [],
  pub readonly cost: Int = 0,

  // These are as the steps leave them.
  pub readonly target: Scaled = Scaled { buffer: 0, scale: 1 },
  pub readonly source: Scaled = Scaled { buffer: 0, scale: 1 },
  pub readonly stash: Stash = Stash {},
  negation: Negation = :unwanted,
}

pub fn Plan.new(machine: Machine) -> Plan { Plan { machine } }

pub fn Plan.start(edit self, target: Scaled, source: Scaled, stash: Stash) {
  @steps.clear()
  (@cost, @target, @source, @stash) = (0, target, source, stash)
}

fn Plan.write(edit self, target: Size, operation: Operation) {
  @steps.push(Step { target, operation })
  @cost += @machine.costs.of(operation)
}

fn Plan.divided(edit self, value: Scaled) -> Scaled {
  divisor = odd_part(value.scale)
  if divisor > 1 { @write(value.buffer, :divide(value.buffer, divisor)) }
  Scaled { ..value, scale: value.scale / divisor }
}

// Shifts a value into a buffer, so that its scale has `twos` factors of two.
fn Plan.shifted(edit self, value: Scaled, twos: Int, buffer: Size) -> Scaled {
  bits = twos - value.scale.trailing_zeros()
  if bits > 0 {
    @write(buffer, @machine.costs.left_shift(value.buffer, bits))
  }

  if bits < 0 { @write(buffer, :shift_right(value.buffer, -bits)) }
  Scaled { buffer, scale: (value.scale >> value.scale.trailing_zeros()) << twos }
}

// Picks an empty temporary, or else each in turn.
fn Plan.claim_temporary(edit self) -> Size {
  count = @machine.temporaries
  slot = @stash.held[..count].find_where(held => held is none) else (@stash.newest + 1) % count
  @stash.held[slot] = none
  @stash.newest = slot
  slot
}

// Multiplies the target by an odd number, by Horner's rule in a temporary.
fn Plan.multiply_by_digits(edit self, factor: Int) {
  temporary = @machine.product_count + @claim_temporary()
  target = @target.buffer
  var sum = target, above: Int? = none
  for digit in Digits(factor) {
    if above is some(exponent) {
      var term = Term { buffer: sum, bits: exponent - digit.exponent }
      if not @machine.usable.save_on_shift(@machine.costs, term.bits, 1) {
        @write(temporary, @machine.costs.left_shift(sum, term.bits))
        term = Term { buffer: temporary }
      }

      sum = if digit.exponent == 0 { target } else { temporary }
      @write(sum, combination(term, Term { buffer: target }, digit.is_negative))
    }

    above = digit.exponent
  }
}

// Multiplies the target by an odd number, as itself plus a multiple of its double.
fn Plan.multiply_by_double(edit self, factor: Int) {
  temporary = @machine.product_count + @claim_temporary()
  @write(temporary, @machine.costs.left_shift(@target.buffer, 1))
  @write(@target.buffer, :add_multiple(@target.buffer, temporary, factor / 2))
}

// Multiplies the target by each 2^k + 1 or 2^k - 1, with no temporary.
fn Plan.multiply_in_place(edit self, factors: [Digit]) {
  target = Term { buffer: @target.buffer }
  for factor in factors {
    @write(
      target.buffer,
      combination(Term { ..target, bits: factor.exponent }, target, factor.is_negative),
    )
  }
}

// Multiplies the target by an odd number, in the cheapest way. It returns false if there's none.
fn Plan.multiply_target(edit self, factor: Int) -> Bool {
  (costs, usable, out_of_reach) = (@machine.costs, @machine.usable, Int.max_value())
  var by_digits = out_of_reach, by_double = out_of_reach
  if @machine.temporaries > 0 {
    by_digits = (Digits(factor).size() - 1)
      * min(costs.shift + costs.add, usable.add_shifted else out_of_reach)
    if usable.add_multiple is some(cost) and factor > 3 {
      by_double = min(costs.add, costs.shift) + cost
    }
  }

  if usable.add_shifted is some(cost)
      and two_digit_factors(factor) is some(factors)
      and factors.size * cost <= min(by_digits, by_double) {
    @multiply_in_place(factors)
  } else if by_double < by_digits {
    @multiply_by_double(factor)
  } else if by_digits < out_of_reach {
    @multiply_by_digits(factor)
  } else {
    return false
  }

  @target.scale *= factor
  true
}

// A buffer that already holds the source's row at this scale, or at its negative.
fn Plan.find_multiple(self, scale: Int) -> Scaled? {
  if @source.scale.abs() == scale { return @source }
  for slot in 0..@machine.temporaries {
    if @stash.held[slot] is some(held)
        and held.buffer == @source.buffer
        and held.scale.abs() == scale {
      return Scaled { buffer: @machine.product_count + slot, scale: held.scale }
    }
  }

  none
}

fn Plan.make_multiple(edit self, twos: Int, supply: Supply) -> Scaled {
  if supply is :in_place {
    @source = @shifted(@source, twos, @source.buffer)
    return @source
  }

  slot = @claim_temporary()
  multiple = @shifted(@source, twos, @machine.product_count + slot)
  @stash.held[slot] = Scaled { buffer: @source.buffer, scale: multiple.scale }
  multiple
}

// Adds a multiple of the source's row to the target, with the sign that's asked for. Either of them
// may be shifted left in the same step.
fn Plan.accumulate(
  edit self,
  multiple: Scaled,
  is_negative: Bool,
  source_bits: Int = 0,
  target_bits: Int = 0,
) {
  target = Term { buffer: @target.buffer, bits: target_bits }
  source = Term { buffer: multiple.buffer, bits: source_bits }
  subtracts = (is_negative != (multiple.scale < 0)) != (@negation is :made)
  if subtracts and @negation is :wanted {
    @negation = :made
    @write(target.buffer, combination(source, target, true))
  } else {
    @write(target.buffer, combination(target, source, subtracts))
  }
}

// Adds the source's row to the target at a scale of `factor << twos` times the odd part of its own.
// The multiples that are at hand go first, since making another may overwrite one. The rest go from
// the highest down, so that a source that's shifted in place ends as low as it can.
fn Plan.accumulate_digits(edit self, factor: Int, twos: Int, is_negative: Bool, supply: Supply) {
  odd = odd_part(@source.scale)
  var done = 0
  for digit in Digits(factor) {
    multiple = @find_multiple(odd << (twos + digit.exponent)) else continue
    @accumulate(multiple, is_negative != digit.is_negative)
    done |= 1 << digit.exponent
  }

  for digit in Digits(factor) {
    if ((done >> digit.exponent) & 1) == 1 { continue }
    @accumulate(@make_multiple(twos + digit.exponent, supply), is_negative != digit.is_negative)
  }
}

// Adds the source times `factor` to the target, with a step for each digit. If the target has still
// to be shifted left, the factor has to be odd, and the step for its lowest digit does that too.
fn Plan.accumulate_shifted(edit self, factor: Int, is_negative: Bool, target_bits: Int) {
  for digit in Digits(factor) {
    if digit.exponent == 0 {
      @accumulate(@source, is_negative != digit.is_negative, target_bits: target_bits)
    }
  }

  for digit in Digits(factor) {
    if digit.exponent > 0 {
      @accumulate(@source, is_negative != digit.is_negative, digit.exponent)
    }
  }
}

// The smallest odd factors that bring two odd scales into the ratio that a cancellation needs.
fn odd_factors(target: Int, source: Int, cancellation: Cancellation) -> (Int, Int)? {
  for_target = try odd_part(cancellation.of_target).checked_mul(source)
  for_source = try odd_part(cancellation.of_source).checked_mul(target)
  common = if target == source { target } else { for_target.gcd(for_source) }
  if common == 1 { (for_target, for_source) } else { (for_target / common, for_source / common) }
}

pub const max_repeats = 8

// Writes the steps for a cancellation. It returns false if the tactic doesn't apply, needs a
// temporary that there isn't, or would make a value too wide.
pub fn Plan.cancel(
  edit self,
  target: Row,
  source: Row,
  cancellation: Cancellation,
  tactic: Tactic,
) -> Bool {
  usable = @machine.usable
  if tactic.supply is :shifted and usable.add_shifted is none { return false }
  if tactic.supply is :multiplied and usable.add_multiple is none { return false }
  if tactic.supply is :temporary and @machine.temporaries == 0 { return false }

  if tactic.divides_target { @target = @divided(@target) }
  if tactic.divides_source { @source = @divided(@source) }

  (target_odd, source_odd) = (odd_part(@target.scale), odd_part(@source.scale))
  (target_factor, source_factor) =
    odd_factors(target_odd, source_odd, cancellation) else return false

  gap = cancellation.of_source.trailing_zeros() - cancellation.of_target.trailing_zeros()
  shift = @source.scale.trailing_zeros() - gap - @target.scale.trailing_zeros()
  if tactic.shifts_target and shift == 0 { return false }

  target_scale = target_odd.checked_mul(target_factor) else return false
  source_scale = source_odd.checked_mul(source_factor) else return false
  most_twos = min(
    @machine.headroom.most_twos(target, target_scale),
    @machine.headroom.most_twos(source, source_scale) - gap,
  )
  var target_twos = @target.scale.trailing_zeros() + if tactic.shifts_target { shift } else { 0 }

  // Fused steps let factors of two pile up in both buffers, so here they may have to shed some.
  if not usable.is_empty() { target_twos = min(target_twos, most_twos) }
  source_twos = target_twos + gap
  if not (0 <= target_twos <= most_twos) or source_twos < 0 { return false }

  // A shifted addition can make the target's left shift on its way.
  late_bits = if tactic.supply is :shifted {
    max(target_twos - @target.scale.trailing_zeros(), 0)
  } else {
    0
  }

  @target = @shifted(@target, target_twos - late_bits, @target.buffer)
  if target_factor > 1 and not @multiply_target(target_factor) { return false }

  scale = (@target.scale << late_bits) / cancellation.of_target * cancellation.scale
  @negation = if scale < 0 and not usable.is_empty() { :wanted } else { :unwanted }
  is_negative = (@target.scale < 0) == (cancellation.of_source < 0)
  lift = source_twos - @source.scale.trailing_zeros()
  match tactic.supply {
    :in_place | :temporary =>
      @accumulate_digits(source_factor, source_twos, is_negative, tactic.supply)
    :repeated => {
      if lift < 0 or not (2 <= source_factor << lift <= max_repeats) { return false }
      for _ in 0..source_factor << lift { @accumulate(@source, is_negative) }
    }
    :shifted | :multiplied => {
      factor = source_factor << max(lift, 0)
      if factor == 1 and late_bits == 0 { return false }

      // No fused step shifts right.
      if lift < 0 { @source = @shifted(@source, source_twos, @source.buffer) }
      if tactic.supply is :shifted {
        @accumulate_shifted(factor, is_negative, late_bits)
      } else {
        sign = if is_negative == (@source.scale < 0) { 1 } else { -1 }
        @write(@target.buffer, :add_multiple(@target.buffer, @source.buffer, sign * factor))
      }
    }
  }

  @target.scale = if @negation is :made { -scale } else { scale }
  for edit held in @stash.held {
    if held?.buffer == @target.buffer { held = none }
  }

  true
}

// Writes the steps that remove the target's scale.
pub fn Plan.unscale(edit self) { @target = @shifted(@divided(@target), 0, @target.buffer) }
