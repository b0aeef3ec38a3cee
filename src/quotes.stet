// Works out what each tactic for a cancellation would cost and leave behind, without writing its
// steps. The search weighs millions of moves this way, and src/plan only writes the few that win.
import ./digits { Digits }
import ./machine { Machine }
import ./outlook { ScaleKind, scale_kind }
import ./plan { Supply, Tactic, max_repeats }
import ./row { Cancellation, odd_gcd, odd_part }
import ./stock { Multiples, Usage }

// All that a move's cost depends on, apart from its cancellation. The scales are positive, and a
// limit is the largest scale at which the move may use the buffer's row.
pub data Terms {
  target_scale: Int,
  source_scale: Int,
  target_limit: Int,
  source_limit: Int,
  multiples: Multiples,  // of the source
}

// Most quotes are only counted and compared, so the scales that the move leaves are kept in parts.
// The target's odd part is `raised_target / of_target * gained`.
pub type Quote {
  pub readonly tactic: Tactic,
  pub readonly cost: Int,
  pub readonly usage: Usage,
  raised_target: Int,
  of_target: Int,
  gained: Int,
  target_twos: Int,
  source_twos: Int,
}

pub inline fn Quote.target_scale(self) -> Int {
  (@raised_target / @of_target * @gained) << @target_twos
}

pub inline fn Quote.source_scale(self) -> Int { @usage.odd << @source_twos }

pub inline fn Quote.target_kind(self) -> ScaleKind {
  scale_kind((@raised_target != @of_target) | (@gained > 1), @target_twos > 0)
}

pub inline fn Quote.source_kind(self) -> ScaleKind { scale_kind(@usage.odd > 1, @source_twos > 0) }

// Passes on a quote for each tactic that applies. It leaves out the other supplies if the source's
// multiples are all at hand, as they'd be no better.
pub inline fn each_quote(
  terms: Terms,
  cancellation: Cancellation,
  machine: Machine,
  visit: fn(Quote),
) {
  costs = machine.costs
  (target_odd, source_odd) = (odd_part(terms.target_scale), odd_part(terms.source_scale))
  target_twos = terms.target_scale.trailing_zeros()
  source_twos = terms.source_scale.trailing_zeros()
  gap = cancellation.of_source.trailing_zeros() - cancellation.of_target.trailing_zeros()
  (of_target, of_source) = (odd_part(cancellation.of_target), odd_part(cancellation.of_source))
  gained = odd_part(cancellation.scale)
  gained_twos = cancellation.scale.trailing_zeros() - cancellation.of_target.trailing_zeros()
  misalignment = source_twos - gap - target_twos
  doubling = min(costs.add, costs.shift)

  for target_choice in 0..=Int(target_odd > 1) {
    for source_choice in 0..=Int(source_odd > 1) {
      target = if target_choice == 1 { 1 } else { target_odd }
      source = if source_choice == 1 { 1 } else { source_odd }
      for_target = of_target.checked_mul(source) else continue
      for_source = of_source.checked_mul(target) else continue
      common = if target == source { target } else { odd_gcd(for_target, for_source) }
      (target_factor, source_factor) = if common == 1 {
        (for_target, for_source)
      } else {
        (for_target / common, for_source / common)
      }

      multiplies = target_factor > 1
      if multiplies and machine.temporaries == 0 { continue }
      raised_target = target.checked_mul(target_factor) else continue
      raised_source = source.checked_mul(source_factor) else continue

      var at_hand = if source_choice == 1 {
        terms.multiples.divided
      } else {
        terms.multiples.undivided
      }

      lost = terms.multiples.next_to_go
      if lost != 0 and multiplies and odd_part(lost) == source { at_hand &= ~u64(lost & -lost) }
      at_hand |= u64(1) << source_twos

      preparing = costs.divide * (target_choice + source_choice)
        + (Digits(target_factor).size() - 1) * (costs.shift + costs.add)

      for shift_choice in 0..=Int(misalignment != 0) {
        shift = shift_choice * misalignment
        twos = target_twos + shift
        if twos < 0 or twos + gap < 0 { continue }
        if raised_target > terms.target_limit >> min(twos, 63) { continue }
        if raised_source > terms.source_limit >> min(twos + gap, 63) { continue }

        needed = Digits(source_factor).places() << (twos + gap)
        missing = needed & ~at_hand
        lined_up = preparing + if shift == 1 { doubling } else { shift_choice * costs.shift }
        by_shifts = lined_up + needed.count_ones() * costs.add + missing.count_ones() * costs.shift
        doubled = u64(2) << source_twos
        saving = costs.shift - doubling

        // In place, the highest multiple is made first, and the source ends as the lowest.
        var quote = Quote {
          tactic: Tactic {
            divides_target: target_choice == 1,
            divides_source: source_choice == 1,
            shifts_target: shift_choice == 1,
            supply: :in_place,
          },
          cost: by_shifts - saving * Int(missing >> (source_twos + 1) == 1),
          raised_target,
          of_target,
          gained,
          target_twos: twos + gained_twos,
          source_twos: if missing == 0 { source_twos } else { missing.trailing_zeros() },
          usage: Usage { multiplies, odd: source, twos: 0 },
        }

        visit(quote)
        if missing == 0 { continue }

        quote.source_twos = source_twos
        if machine.temporaries > 0 {
          visit(Quote {
            ..quote,
            tactic: Tactic { ..quote.tactic, supply: :temporary },
            cost: by_shifts - saving * Int((missing & doubled) != 0),
            usage: Usage { ..quote.usage, twos: missing },
          })
        }

        lift = twos + gap - source_twos
        if lift >= 0 and 2 <= source_factor << lift <= max_repeats {
          visit(Quote {
            ..quote,
            tactic: Tactic { ..quote.tactic, supply: :repeated },
            cost: lined_up + (source_factor << lift) * costs.add,
          })
        }
      }
    }
  }
}
