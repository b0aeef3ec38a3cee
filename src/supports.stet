// What the search can tell from just which entries of a state aren't zero.
import ./catalog { max_points }
import ./row { mix }

// A bit for each entry that isn't 0, for each row. It's 0 beyond the last row.
pub type Supports = [u32; max_points]

// A bit for each row that could cancel entries of this one without filling any in. That includes
// the row itself.
pub inline fn rows_within(support: u32, supports: Supports, count: Size) -> u32 {
  var within: u32 = 0
  for k in 0..8 {
    within |= if (supports[k] & ~support) == 0 { u32(1) << k } else { 0 }
  }

  if count > 8 {
    for k in 8..max_points {
      within |= if (supports[k] & ~support) == 0 { u32(1) << k } else { 0 }
    }
  }

  within & ((u32(1) << count) - 1)
}

// Whether the rows could be finished without ever filling in a zero. That takes a row which can
// cancel a column from all the others that have it, then another among the rest, and so on. Taking
// one such row never spoils the rest (Golumbic and Goss, 1978), so the order doesn't matter.
pub simd fn can_finish(start: Supports, count: Size) -> Bool {
  var supports = start, waiting = (u32(1) << count) - 1, cleared: u32 = 0
  for at in 0..count {
    is_single = u32((supports[at] & (supports[at] -% 1)) == 0)
    cleared |= supports[at] * is_single
    waiting ^= is_single << at
  }

  while waiting.count_ones() > 1 {
    before = waiting
    var untried = waiting
    while untried != 0 {
      at = untried.trailing_zeros()
      untried &= untried - 1
      pivot = supports[at] & ~cleared
      var blocked: u32 = 0
      for k in 0..max_points {
        blocks = ((pivot & ~supports[k]) != 0) & ((waiting & (u32(1) << k)) != 0)
        blocked |= if blocks { supports[k] } else { 0 }
      }

      columns = pivot & ~blocked
      cleared |= columns & (0 -% columns)
      waiting ^= u32(columns != 0) << at
    }

    if waiting == before { return false }
  }

  true
}

type Verdict { supports: Supports, count: Size, answer: Bool }
  claim @answer == can_finish(@supports, @count)

fn Verdict.new(supports: Supports, count: Size) -> Verdict {
  Verdict { supports, count, answer: can_finish(supports, count) }
}

// This loop becomes a few vector instructions, where `==` on the arrays would be a call.
inline fn Verdict.is_about(self, supports: Supports, count: Size) -> Bool {
  claim result == (@supports == supports and @count == count)

  var differs = false
  for k in 0..max_points { differs |= @supports[k] != supports[k] }
  not differs and @count == count
}

// Remembers recent answers of `can_finish`, each with its whole question.
pub type Verdicts { recent: List<Verdict> }

const verdict_bits = 10

pub fn Verdicts.new() -> Verdicts {
  Verdicts { recent: List.filled(1 << verdict_bits, Verdict([0; max_points], 0)) }
}

// Where a verdict is kept. Others may share the slot.
inline fn slot_of(supports: Supports) -> Int {
  var hash: u32 = 0
  for k in 0..max_points { hash = hash +% (supports[k] *% row_factors[k]) }
  Int(hash >> (32 - verdict_bits))
}

const row_factors: List<u32> = List.filled_by(max_points, row => u32.wrap(mix(mix(0, row + 1), 0)))

pub inline fn Verdicts.can_finish(edit self, supports: Supports, count: Size) -> Bool {
  // Nothing that was asked before changes the answer.
  claim result == can_finish(supports, count)

  edit verdict = @recent[slot_of(supports)]
  if not verdict.is_about(supports, count) { verdict = Verdict(supports, count) }
  verdict.answer
}
