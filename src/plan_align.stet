// Works out the scales at which a cancellation's two buffers meet. This writes no steps, and is the
// same for every supply.
part of plan

// Each buffer has to be multiplied by its odd factor, and to have that many factors of two in its
// scale. Then their sum or their difference has a zero where it's wanted.
data Alignment {
  target_factor: Int,
  source_factor: Int,
  target_twos: Int,
  source_twos: Int,
  is_negative: Bool,  // whether the source's row is subtracted
  scale: Int,         // of the new row that this leaves in the target
}

// The smallest odd factors that bring two odd scales into the ratio that a cancellation needs.
fn odd_factors(target: Int, source: Int, cancellation: Cancellation) -> (Int, Int)? {
  for_target = try odd_part(cancellation.of_target).checked_mul(source)
  for_source = try odd_part(cancellation.of_source).checked_mul(target)
  common = if target == source { target } else { for_target.gcd(for_source) }
  if common == 1 { (for_target, for_source) } else { (for_target / common, for_source / common) }
}

// It's none if a value would be too wide or leave a remainder, or if the target is to be shifted
// and is lined up already.
fn Plan.alignment(
  self,
  target: Row,
  source: Row,
  cancellation: Cancellation,
  shifts_target: Bool,
) -> Alignment? {
  (target_odd, source_odd) = (odd_part(@target.scale), odd_part(@source.scale))
  (target_factor, source_factor) = try odd_factors(target_odd, source_odd, cancellation)

  gap = cancellation.of_source.trailing_zeros() - cancellation.of_target.trailing_zeros()
  shift = @source.scale.trailing_zeros() - gap - @target.scale.trailing_zeros()
  if shifts_target and shift == 0 { return none }

  raised_target = try target_odd.checked_mul(target_factor)
  raised_source = try source_odd.checked_mul(source_factor)
  most_twos = min(
    @machine.headroom.most_twos(target, raised_target),
    @machine.headroom.most_twos(source, raised_source) - gap,
  )
  var target_twos = @target.scale.trailing_zeros() + if shifts_target { shift } else { 0 }

  // Fused steps let factors of two pile up in both buffers, so here they may have to shed some.
  if @machine.has_fused_steps() { target_twos = min(target_twos, most_twos) }
  if not (0 <= target_twos <= most_twos) or target_twos + gap < 0 { return none }

  aligned_scale = @target.scale.sign() * (raised_target << target_twos)
  Alignment {
    target_factor,
    source_factor,
    target_twos,
    source_twos: target_twos + gap,
    is_negative: (@target.scale < 0) == (cancellation.of_source < 0),
    scale: aligned_scale / cancellation.of_target * cancellation.scale,
  }
}
