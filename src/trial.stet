// Tries a recipe on real word arrays, beside schoolbook multiplication.
import parallel
import random
import ./recipe { Shape, Verified }
import ./runner { Runner }
import ./schoolbook
import ./words

// Pieces of all ones and all zeros take carries far and buffers to their extremes.
type Pattern = random | ones | even_pieces | odd_pieces

fn operand(pattern: Pattern, pieces: Size, piece_words: Size, edit rng: random.Rng) -> List<u64> {
  List.filled_by(pieces * piece_words, at => {
    is_even = (at / piece_words) % 2 == 0
    match pattern {
      :random => rng.next()
      :ones => u64.max_value()
      :even_pieces => if is_even { u64.max_value() } else { 0 }
      :odd_pieces => if is_even { 0 } else { u64.max_value() }
    }
  })
}

// A pair of operands, with room for each method's answer.
type Case { left: List<u64>, right: List<u64>, by_recipe: List<u64>, by_schoolbook: List<u64> }

fn Case.new(shape: Shape, piece_words: Size, left: Pattern, right: Pattern) -> Case {
  var rng = random.stream(piece_words, Int(left) * Pattern.all.size + Int(right))
  answer = List.filled((shape.left + shape.right) * piece_words, u64(0))
  Case {
    left: operand(left, shape.left, piece_words, edit rng),
    right: operand(right, shape.right, piece_words, edit rng),
    by_recipe: answer,
    by_schoolbook: answer,
  }
}

const prime = (1 << 61) - 1

// The remainder after dividing by the prime, for which 2^61 counts as 1 and 2^64 as 8.
fn residue(number: [u64]) -> i128 {
  var rest: u64 = 0
  for word in reverse number {
    // So the shift only loses bits that are added back.
    invariant rest < (1 << 62) + 128

    rest = ((rest <<% 3) & prime) + (rest >> 58) + (word & prime) + (word >> 61)
  }

  i128(rest % prime)
}

// The two methods share their word products, so this checks an answer without any of those.
fn passes_residue_check(answer: [u64], left: [u64], right: [u64]) -> Bool {
  residue(left) * residue(right) % prime == residue(answer)
}

// Both methods are proved, so a failure would be a fault of the compiler or the processor.
fn Case.compare(self) {
  if @by_recipe != @by_schoolbook { panic("a recipe and schoolbook multiplication disagree") }
  if not passes_residue_check(@by_recipe, @left, @right) { panic("both methods are wrong") }
}

// Compares the two methods on each pair of patterns, and returns how many pairs that was.
pub fn try_out(verified: Verified, piece_words: Size) -> Int {
  count = Pattern.all.size
  parallel.each_index(count * count, at => {
    var runner = Runner(verified, piece_words)
    var case =
      Case(verified.recipe.shape, piece_words, Pattern.all[at / count], Pattern.all[at % count])
    _ = parallel.both_complete(
      () => schoolbook.multiply(edit case.by_schoolbook, case.left, case.right),
      () => runner.multiply(edit case.by_recipe, case.left, case.right, schoolbook.multiply),
    )
    case.compare()
  })

  count * count
}

// The nanoseconds that one multiplication takes.
pub data Timing { schoolbook: F64, recipe: F64 }

const word_products_per_batch = 200_000
const batches = 15

fn nanoseconds_each(repeats: Int, work: fn()) -> F64 {
  start = Clock.monotonic()
  for _ in 0..repeats { work() }
  (Clock.monotonic() - start).float_seconds() * 1e9 / F64(repeats)
}

// The methods take turns, and each one's fastest batch counts, since other programs only add time.
// Both multiply a word at a time, as a library would.
pub fn measure(verified: Verified, piece_words: Size) -> Timing {
  var runner = Runner(verified, piece_words)
  var case = Case(verified.recipe.shape, piece_words, :random, :random)
  var best = Timing { schoolbook: F64.infinity(), recipe: F64.infinity() }
  repeats = word_products_per_batch.ceil_div(case.left.size * case.right.size)
  for _ in 0..batches {
    best.schoolbook = min(
      best.schoolbook,
      nanoseconds_each(
        repeats,
        () => words.multiply(edit case.by_schoolbook, case.left, case.right),
      ),
    )
    best.recipe = min(
      best.recipe,
      nanoseconds_each(repeats, () => runner.multiply(edit case.by_recipe, case.left, case.right)),
    )
    case.compare()
  }

  best
}
