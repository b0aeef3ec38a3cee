// What the search has to know at once about the moves that one holding offers on another.
import ./outlook { Rough }

// A pair's groups follow each other, and the first has the moves that zero just one entry. Those of
// any others are far.
pub data Pair { first_group: u32, summary: Summary }

// The first group's best change to the score, the number of moves and whether any is far. No change
// is 2^11 times the dearest cost, and no pair has 2^10 moves.
pub type Summary = i32

const count_bits = 10

pub const no_pair = Pair { first_group: 0, summary: 0 }

pub fn Pair.new(first_group: Size, best: Rough, moves: Size, is_any_far: Bool) -> Pair {
  require moves < 1 << count_bits

  summary = (((Int(best) << count_bits) + moves) << 1) + Int(is_any_far)
  Pair { first_group: u32(first_group), summary: i32(summary) }
}

pub inline fn best_change(summary: Summary) -> Rough { summary >> (count_bits + 1) }
pub inline fn move_count(summary: Summary) -> i32 { (summary >> 1) & ((1 << count_bits) - 1) }
pub inline fn has_far(summary: Summary) -> Bool { (summary & 1) == 1 }

test "a summary keeps its parts" (best: i16, moves: u8, is_any_far: Bool) {
  summary = Pair(0, i32(best) * 32, Int(moves) * 4, is_any_far).summary
  expect best_change(summary) == i32(best) * 32
  expect move_count(summary) == Int(moves) * 4 and has_far(summary) == is_any_far
}
