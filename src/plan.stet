// Turns one cancellation into steps. The steps ignore which sign each buffer ends up with, since
// that can be put right afterward for nothing. But a multiplied addition can't be turned around, so
// a machine with fused steps settles its signs as it goes.
part plan_align, plan_multiply, plan_fused

import ./digits { Digit, Digits, two_digit_factors }
import ./machine { Machine, max_search_temporaries }
import ./program { Operation, Step, Term, combination }
import ./row { Cancellation, Row, odd_part }

// How to get at the multiples of the source that a cancellation needs.
pub type Supply =
  | in_place    // shift the source itself
  | temporary   // shift it into a temporary buffer
  | repeated    // add it several times
  | shifted     // shift it in each addition
  | multiplied  // multiply it in one addition

fn Supply.suits(self, machine: Machine) -> Bool {
  match self {
    :in_place | :repeated => true
    :temporary => machine.temporaries > 0
    :shifted => machine.usable.add_shifted is not none
    :multiplied => machine.usable.add_multiple is not none
  }
}

pub data Tactic {
  divides_target: Bool,  // first divide it by the odd part of its scale
  divides_source: Bool,
  shifts_target: Bool,  // line it up with the source
  supply: Supply,
}

// A buffer that holds a multiple of a row.
pub data Scaled { buffer: Size, scale: Int }

// For each temporary, the product buffer whose row it holds a multiple of.
pub data Stash {
  held: [Scaled?; max_search_temporaries] = [none; max_search_temporaries],
  newest: Size = 0,
}

// Drops the multiples of a row that its buffer no longer holds.
fn Stash.forget(edit self, buffer: Size) {
  for edit held in @held {
    if held?.buffer == buffer { held = none }
  }
}

// A target that would end up negative is negated for nothing, by turning a subtraction around.
type Negation = unwanted | wanted | made

// Retracing tries millions of plans, so it keeps one of these and fills it in again for each.
pub type Plan {
  pub readonly machine: Machine,
  pub readonly steps: List<Step> = [],
  pub readonly cost: Int = 0,

  // These are as the steps leave them.
  pub readonly target: Scaled = Scaled { buffer: 0, scale: 1 },
  pub readonly source: Scaled = Scaled { buffer: 0, scale: 1 },
  pub readonly stash: Stash = Stash {},
  negation: Negation = :unwanted,
}

pub fn Plan.new(machine: Machine) -> Plan { Plan { machine } }

pub fn Plan.start(edit self, target: Scaled, source: Scaled, stash: Stash) {
  @steps.clear()
  (@cost, @target, @source, @stash) = (0, target, source, stash)
}

fn Plan.write(edit self, target: Size, operation: Operation) {
  @steps.push(Step { target, operation })
  @cost += @machine.costs.of(operation)
}

fn Plan.divided(edit self, value: Scaled) -> Scaled {
  divisor = odd_part(value.scale)
  if divisor > 1 { @write(value.buffer, :divide(value.buffer, divisor)) }
  Scaled { ..value, scale: value.scale / divisor }
}

// Shifts a value into a buffer, so that its scale has `twos` factors of two.
fn Plan.shifted(edit self, value: Scaled, twos: Int, buffer: Size) -> Scaled {
  bits = twos - value.scale.trailing_zeros()
  if bits > 0 {
    @write(buffer, @machine.costs.left_shift(value.buffer, bits))
  }

  if bits < 0 { @write(buffer, :shift_right(value.buffer, -bits)) }
  Scaled { buffer, scale: (value.scale >> value.scale.trailing_zeros()) << twos }
}

// Picks an empty temporary, or else each in turn.
fn Plan.claim_temporary(edit self) -> Size {
  count = @machine.temporaries
  slot = @stash.held[..count].find_where(held => held is none) else (@stash.newest + 1) % count
  @stash.held[slot] = none
  @stash.newest = slot
  slot
}

// A buffer that already holds the source's row at this scale, or at its negative.
fn Plan.find_multiple(self, scale: Int) -> Scaled? {
  if @source.scale.abs() == scale { return @source }
  for slot in 0..@machine.temporaries {
    if @stash.held[slot] is some(held)
        and held.buffer == @source.buffer
        and held.scale.abs() == scale {
      return Scaled { buffer: @machine.product_count + slot, scale: held.scale }
    }
  }

  none
}

fn Plan.make_multiple(edit self, twos: Int, supply: Supply) -> Scaled {
  if supply is :in_place {
    @source = @shifted(@source, twos, @source.buffer)
    return @source
  }

  slot = @claim_temporary()
  multiple = @shifted(@source, twos, @machine.product_count + slot)
  @stash.held[slot] = Scaled { buffer: @source.buffer, scale: multiple.scale }
  multiple
}

// Adds a multiple of the source's row to the target, with the sign that's asked for. Either of them
// may be shifted left in the same step.
inline fn Plan.accumulate(
  edit self,
  multiple: Scaled,
  is_negative: Bool,
  source_bits: Int = 0,
  target_bits: Int = 0,
) {
  target = Term { buffer: @target.buffer, bits: target_bits }
  source = Term { buffer: multiple.buffer, bits: source_bits }
  subtracts = (is_negative != (multiple.scale < 0)) != (@negation is :made)
  if subtracts and @negation is :wanted {
    @negation = :made
    @write(target.buffer, combination(source, target, true))
  } else {
    @write(target.buffer, combination(target, source, subtracts))
  }
}

// Shifts the target until its scale has `twos` factors of two, and multiplies it by an odd number.
// It returns false if there's no way to multiply it.
inline fn Plan.raise_target(edit self, twos: Int, factor: Int) -> Bool {
  @target = @shifted(@target, twos, @target.buffer)
  factor == 1 or @multiply_target(factor)
}

// Adds a shifted copy of the source for each digit of its factor. The copies that are at hand go
// first, since making another may overwrite one. The rest go from the highest down, so that a
// source that's shifted in place ends as low as it can.
inline fn Plan.cancel_by_shifts(edit self, goal: Alignment, supply: Supply) -> Bool {
  if not @raise_target(goal.target_twos, goal.target_factor) { return false }

  odd = odd_part(@source.scale)
  var done = 0
  for digit in Digits(goal.source_factor) {
    multiple = @find_multiple(odd << (goal.source_twos + digit.exponent)) else continue
    @accumulate(multiple, goal.is_negative != digit.is_negative)
    done |= 1 << digit.exponent
  }

  for digit in Digits(goal.source_factor) {
    if ((done >> digit.exponent) & 1) == 1 { continue }
    multiple = @make_multiple(goal.source_twos + digit.exponent, supply)
    @accumulate(multiple, goal.is_negative != digit.is_negative)
  }

  true
}

pub const max_repeats = 8

// Adds the source as it is, several times.
fn Plan.cancel_by_repeats(edit self, goal: Alignment) -> Bool {
  lift = goal.source_twos - @source.scale.trailing_zeros()
  if lift < 0 or not (2 <= goal.source_factor << lift <= max_repeats) { return false }
  if not @raise_target(goal.target_twos, goal.target_factor) { return false }

  for _ in 0..goal.source_factor << lift { @accumulate(@source, goal.is_negative) }
  true
}

// Writes the steps for a cancellation. It returns false if the tactic doesn't apply, needs a
// temporary that there isn't, or would make a value too wide.
pub fn Plan.cancel(
  edit self,
  target: Row,
  source: Row,
  cancellation: Cancellation,
  tactic: Tactic,
) -> Bool {
  if not tactic.supply.suits(@machine) { return false }
  if tactic.divides_target { @target = @divided(@target) }
  if tactic.divides_source { @source = @divided(@source) }

  goal = @alignment(target, source, cancellation, tactic.shifts_target) else return false
  @negation = if goal.scale < 0 and @machine.has_fused_steps() { :wanted } else { :unwanted }
  applies = match tactic.supply {
    :in_place | :temporary => @cancel_by_shifts(goal, tactic.supply)
    :repeated => @cancel_by_repeats(goal)
    :shifted => @cancel_by_shifted_additions(goal)
    :multiplied => @cancel_by_multiplied_addition(goal)
  }

  if not applies { return false }
  @target.scale = if @negation is :made { -goal.scale } else { goal.scale }
  @stash.forget(@target.buffer)
  true
}

// Writes the steps that remove the target's scale.
pub fn Plan.unscale(edit self) { @target = @shifted(@divided(@target), 0, @target.buffer) }
