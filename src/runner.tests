import big { Nat }
import random
import ./contest { hold_contest }
import ./costs { Costs }
import ./point { usual_points }
import ./program { Signs }
import ./recipe { Shape, verify }
import ./request { Request }
import ./samples { fused_karatsuba, karatsuba, step, toom_3 }
import ./trial

// Pieces that are all zeros or all ones take the buffers to their extremes.
fn operand(pieces: Size, size: Size, edit rng: random.Rng) -> List<u64> {
  var words = List<u64>()
  for _ in 0..pieces {
    kind = rng.below(4)
    for _ in 0..size {
      words.push(if kind == 0 { 0 } else if kind == 1 { rng.next() } else { u64.max_value() })
    }
  }

  words
}

fn expect_right_products(verified: Verified, size: Size, edit rng: random.Rng) {
  shape = verified.recipe.shape
  var runner = Runner(verified, size)
  var answer = List.filled((shape.left + shape.right) * size, u64(7))
  for _ in 0..4 {
    (left, right) = (operand(shape.left, size, edit rng), operand(shape.right, size, edit rng))
    runner.multiply(edit answer, left, right)
    expect Nat.from_limbs(answer) == Nat.from_limbs(left).mul(Nat.from_limbs(right))
  }
}

test "handwritten recipes multiply correctly" (seed: u32, size: u8) {
  var rng = random.new(seed)
  expect_right_products(verify(karatsuba()), 1 + Int(size) % 9, edit rng)
  expect_right_products(verify(toom_3()), 1 + Int(size) % 9, edit rng)
  expect_right_products(verify(fused_karatsuba()), 1 + Int(size) % 9, edit rng)
}

test "a step may read one buffer twice" {
  var recipe = toom_3(), rng = random.new(1)
  recipe.untangle.steps.extend([step(5, :subtract(5, 5)), step(5, :add(5, 5)), step(1, :add(5, 1))])
  expect_right_products(verify(recipe), 3, edit rng)
}

test "any of a shifted addition's buffers may be the same" {
  (target, first, second, signs) = (each(0..3), each(0..3), each(0..3), each(Signs.all))
  values = [-5, 7, 1000]
  words_of = List.filled_by(3, at => small_number(values[at]))
  var buffers = copy words_of, expected = copy words_of
  run_step(step(target, :add_shifted(first, second, 3, signs)), edit buffers, proof_only(1))
  expected[target] = small_number(signs.first * values[first] + signs.second * values[second] * 8)
  expect buffers == expected
}

fn small_number(value: Int) -> List<u64> { [u64.wrap(value), u64.wrap(value >> 63)] }

test "designed recipes multiply correctly" (seed: u32, costs: Costs) {
  var rng = random.new(seed)
  shape = Shape { left: rng.between(2, 4), right: rng.between(2, 4) }
  candidates = rng.sample(usual_points(20, 20, 64), shape.coefficient_count())
  findings =
    hold_contest(Request { shape, candidates, costs, buffer_limit: 1, budget: 300, word_bits: 64 })
  winner = findings.standings.winner() else panic("no recipe")
  expect_right_products(winner.verified, rng.between(1, 4), edit rng)
}

test "long pieces multiply correctly in the quick ways, on every pattern" {
  expect trial.try_out(verify(toom_3()), 64) == 16
}
