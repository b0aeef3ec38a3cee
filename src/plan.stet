// Turns one cancellation into steps. The steps ignore which sign each buffer ends up with, since
// that can be put right afterward for nothing.
import ./costs { Costs }
import ./digits { Digit, Digits }
import ./program { Operation, Step }
import ./row { Cancellation, Row, bits_in, odd_part }

// How to get at the multiples of the source that a cancellation needs.
pub type Supply =
  | in_place   // shift the source itself
  | temporary  // shift it into a temporary buffer
  | repeated   // add it several times

pub data Tactic {
  divides_target: Bool,  // first divide it by the odd part of its scale
  divides_source: Bool,
  shifts_target: Bool,  // line it up with the source
  supply: Supply,
}

// A buffer that holds a multiple of a row.
pub data Scaled { buffer: Size, scale: Int }

// A temporary only saves work while it keeps a shifted row for a later move, and we haven't seen a
// use for more than this many.
pub const max_temporaries = 4

// For each temporary, the product buffer whose row it holds a multiple of.
pub data Stash { held: [Scaled?; max_temporaries] = [none; max_temporaries], newest: Size = 0 }

// What the search may use. The temporaries are numbered after the products.
pub data Machine { costs: Costs, product_count: Size, temporaries: Size }
  where temporaries <= max_temporaries

// The search tries millions of plans, so it keeps one of these and fills it in again for each.
pub type Plan {
  pub readonly machine: Machine,
  pub readonly steps: List<Step> = [],
  pub readonly cost: Int = 0,
  pub readonly needed_supply: Bool = false,  // If it didn't, the other supplies are no better.

  // These are as the steps leave them.
  pub readonly target: Scaled = Scaled { buffer: 0, scale: 1 },
  pub readonly source: Scaled = Scaled { buffer: 0, scale: 1 },
  pub readonly stash: Stash = Stash {},
}

pub fn Plan.new(machine: Machine) -> Plan { Plan { machine } }

pub fn Plan.start(edit self, target: Scaled, source: Scaled, stash: Stash) {
  @steps.clear()
  @needed_supply = false
  (@cost, @target, @source, @stash) = (0, target, source, stash)
}

fn Plan.write(edit self, target: Size, operation: Operation) {
  @steps.push(Step { target, operation })
  @cost += @machine.costs.of(operation)
}

fn Plan.divided(edit self, value: Scaled) -> Scaled {
  divisor = odd_part(value.scale)
  if divisor > 1 { @write(value.buffer, :divide(value.buffer, divisor)) }
  Scaled { ..value, scale: value.scale / divisor }
}

// Shifts a value into a buffer, so that its scale has `twos` factors of two.
fn Plan.shifted(edit self, value: Scaled, twos: Int, buffer: Size) -> Scaled {
  bits = twos - value.scale.trailing_zeros()
  if bits > 0 {
    @write(buffer, @machine.costs.left_shift(value.buffer, bits))
  }

  if bits < 0 { @write(buffer, :shift_right(value.buffer, -bits)) }
  Scaled { buffer, scale: (value.scale >> value.scale.trailing_zeros()) << twos }
}

// Picks an empty temporary, or else each in turn.
fn Plan.claim_temporary(edit self) -> Size {
  count = @machine.temporaries
  slot = @stash.held[..count].find_where(held => held is none) else (@stash.newest + 1) % count
  @stash.held[slot] = none
  @stash.newest = slot
  slot
}

// Multiplies the target by an odd number, by Horner's rule in a temporary.
fn Plan.multiply_target(edit self, factor: Int) {
  temporary = @machine.product_count + @claim_temporary()
  target = @target.buffer
  var sum = target, above: Int? = none
  for digit in Digits(factor) {
    if above is some(exponent) {
      @write(temporary, @machine.costs.left_shift(sum, exponent - digit.exponent))
      sum = if digit.exponent == 0 { target } else { temporary }
      @write(
        sum,
        if digit.is_negative { :subtract(temporary, target) } else { :add(temporary, target) },
      )
    }

    above = digit.exponent
  }

  @target.scale *= factor
}

// A buffer that already holds the source's row at this scale, or at its negative.
fn Plan.find_multiple(self, scale: Int) -> Scaled? {
  if @source.scale.abs() == scale { return @source }
  for slot in 0..@machine.temporaries {
    if @stash.held[slot] is some(held)
        and held.buffer == @source.buffer
        and held.scale.abs() == scale {
      return Scaled { buffer: @machine.product_count + slot, scale: held.scale }
    }
  }

  none
}

fn Plan.make_multiple(edit self, twos: Int, supply: Supply) -> Scaled {
  @needed_supply = true
  if supply is :in_place {
    @source = @shifted(@source, twos, @source.buffer)
    return @source
  }

  slot = @claim_temporary()
  multiple = @shifted(@source, twos, @machine.product_count + slot)
  @stash.held[slot] = Scaled { buffer: @source.buffer, scale: multiple.scale }
  multiple
}

// Adds a multiple of the source's row to the target, with the sign that's asked for.
fn Plan.accumulate(edit self, multiple: Scaled, is_negative: Bool) {
  target = @target.buffer
  adds = is_negative == (multiple.scale < 0)
  @write(
    target,
    if adds { :add(target, multiple.buffer) } else { :subtract(target, multiple.buffer) },
  )
}

// Adds the source's row to the target at a scale of `factor << twos` times the odd part of its own.
// The multiples that are at hand go first, since making another may overwrite one. The rest go from
// the highest down, so that a source that's shifted in place ends as low as it can.
fn Plan.accumulate_digits(edit self, factor: Int, twos: Int, is_negative: Bool, supply: Supply) {
  odd = odd_part(@source.scale)
  var done = 0
  for digit in Digits(factor) {
    multiple = @find_multiple(odd << (twos + digit.exponent)) else continue
    @accumulate(multiple, is_negative != digit.is_negative)
    done |= 1 << digit.exponent
  }

  for digit in Digits(factor) {
    if ((done >> digit.exponent) & 1) == 1 { continue }
    @accumulate(@make_multiple(twos + digit.exponent, supply), is_negative != digit.is_negative)
  }
}

// The smallest odd factors that bring two odd scales into the ratio that a cancellation needs.
fn odd_factors(target: Int, source: Int, cancellation: Cancellation) -> (Int, Int)? {
  for_target = try odd_part(cancellation.of_target).checked_mul(source)
  for_source = try odd_part(cancellation.of_source).checked_mul(target)
  common = if target == source { target } else { for_target.gcd(for_source) }
  if common == 1 { (for_target, for_source) } else { (for_target / common, for_source / common) }
}

pub const max_repeats = 8

// Writes the steps for a cancellation. It returns false if the tactic doesn't apply, needs a
// temporary that there isn't, or would make a value too wide.
pub fn Plan.cancel(
  edit self,
  target: Row,
  source: Row,
  cancellation: Cancellation,
  tactic: Tactic,
) -> Bool {
  if tactic.divides_target { @target = @divided(@target) }
  if tactic.divides_source { @source = @divided(@source) }

  (target_odd, source_odd) = (odd_part(@target.scale), odd_part(@source.scale))
  (target_factor, source_factor) =
    odd_factors(target_odd, source_odd, cancellation) else return false
  if @machine.temporaries == 0 and (target_factor > 1 or tactic.supply is :temporary) {
    return false
  }

  gap = cancellation.of_source.trailing_zeros() - cancellation.of_target.trailing_zeros()
  shift = @source.scale.trailing_zeros() - gap - @target.scale.trailing_zeros()
  if tactic.shifts_target and shift == 0 { return false }

  target_twos = @target.scale.trailing_zeros() + if tactic.shifts_target { shift } else { 0 }
  source_twos = target_twos + gap
  if target_twos < 0 or source_twos < 0 { return false }

  target_scale = target_odd.checked_mul(target_factor) else return false
  source_scale = source_odd.checked_mul(source_factor) else return false
  if not target.has_room_for(bits_in(target_scale) + target_twos) { return false }
  if not source.has_room_for(bits_in(source_scale) + source_twos) { return false }

  @target = @shifted(@target, target_twos, @target.buffer)
  if target_factor > 1 { @multiply_target(target_factor) }

  is_negative = (@target.scale < 0) == (cancellation.of_source < 0)
  if tactic.supply is :repeated {
    lift = source_twos - @source.scale.trailing_zeros()
    if lift < 0 or not (2 <= source_factor << lift <= max_repeats) { return false }
    for _ in 0..source_factor << lift { @accumulate(@source, is_negative) }
  } else {
    @accumulate_digits(source_factor, source_twos, is_negative, tactic.supply)
  }

  @target.scale = @target.scale / cancellation.of_target * cancellation.scale
  for edit held in @stash.held {
    if held?.buffer == @target.buffer { held = none }
  }

  true
}

// Writes the steps that remove the target's scale.
pub fn Plan.unscale(edit self) { @target = @shifted(@divided(@target), 0, @target.buffer) }
