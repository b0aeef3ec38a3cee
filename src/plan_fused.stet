// The two supplies that multiply the source on its way into the target, by fused steps.
part of plan

// What the source has to be multiplied by, once `lower_source` has taken out any twos to spare.
fn Plan.source_multiplier(self, goal: Alignment) -> Int {
  goal.source_factor << max(goal.source_twos - @source.scale.trailing_zeros(), 0)
}

// No fused step shifts right, so that takes a step of its own.
fn Plan.lower_source(edit self, goal: Alignment) {
  if goal.source_twos < @source.scale.trailing_zeros() {
    @source = @shifted(@source, goal.source_twos, @source.buffer)
  }
}

// Takes a step for each digit of the source's multiplier. If the target has to be shifted left, the
// multiplier is odd, and the step for its lowest digit makes that shift on its way.
fn Plan.cancel_by_shifted_additions(edit self, goal: Alignment) -> Bool {
  multiplier = @source_multiplier(goal)
  target_bits = max(goal.target_twos - @target.scale.trailing_zeros(), 0)
  if multiplier == 1 and target_bits == 0 { return false }
  if not @raise_target(goal.target_twos - target_bits, goal.target_factor) { return false }

  @lower_source(goal)
  for digit in Digits(multiplier) {
    if digit.exponent == 0 {
      @accumulate(@source, goal.is_negative != digit.is_negative, target_bits: target_bits)
    }
  }

  for digit in Digits(multiplier) {
    if digit.exponent > 0 {
      @accumulate(@source, goal.is_negative != digit.is_negative, source_bits: digit.exponent)
    }
  }

  true
}

// Takes one step, which can't be turned around, so it may leave the target negative.
fn Plan.cancel_by_multiplied_addition(edit self, goal: Alignment) -> Bool {
  multiplier = @source_multiplier(goal)
  if multiplier == 1 { return false }
  if not @raise_target(goal.target_twos, goal.target_factor) { return false }

  @lower_source(goal)
  sign = if goal.is_negative == (@source.scale < 0) { 1 } else { -1 }
  @write(@target.buffer, :add_multiple(@target.buffer, @source.buffer, sign * multiplier))
  true
}
