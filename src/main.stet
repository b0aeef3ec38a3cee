// toom LEFT RIGHT [OPTIONS]
//
// Designs a Toom-Cook multiplication recipe, tries it on word arrays, and prints it with an
// estimate of where it beats schoolbook multiplication.
import cli
import io
import ./contest { hold_contest }
import ./costs { Cost, Costs, Fusions, ProductCost }
import ./listing { recipe_text }
import ./magnitudes { max_weight_bits }
import ./point { Points, default_candidates }
import ./recipe { Pieces, Shape }
import ./request { Request }
import ./summary { checks_text, estimate_text, search_text, table_sizes }
import ./trial { measure, try_out }
import ./word_size { WordBits }

type PieceWords = Int where 1 <= it <= 1_000_000

// Designs a Toom-Cook recipe that multiplies an operand of LEFT pieces by one of RIGHT pieces.
// Costs are for one word, in any one unit.
data Options {
  left: Pieces,
  right: Pieces,
  points: Points?,              // the points to choose from, as in 0,1,-1,2,1/2,inf
  word_bits: WordBits? = none,  // design for words of this many bits, and give widths in words
  add: Cost = 2,                // the cost of an addition or a subtraction
  shift: Cost = 2,              // the cost of a shift
  divide: Cost = 8,             // the cost of an exact division by a constant
  multiply: ProductCost = 4,    // the cost of one word product in schoolbook multiplication
  add_shifted: Cost? = none,    // offer adding or subtracting a shifted buffer, at this cost
  add_multiple: Cost? = none,   // offer adding or subtracting a multiple in place, at this cost
  buffers: Size = 1,            // the most temporary buffers that untangling may use
  budget: Size = 100_000_000,   // the most moves that the search may try
  words: PieceWords = 16,       // the words in each piece when the recipe is run
  time: Bool,                   // also time the recipe on this machine
}
  where points is none or (points is some(given) and given.all.size >= left + right - 1),
    "--points needs at least LEFT + RIGHT - 1 points"

Options is cli.Cli { left as "LEFT", right as "RIGHT", points as "--points LIST" }

fn Options.request(self) -> Request {
  claim result.shape.left == @left and result.shape.right == @right
  claim result.costs.add == @add and result.costs.shift == @shift
  claim result.costs.divide == @divide and result.costs.multiply == @multiply
  claim result.costs.offered.add_shifted == @add_shifted
  claim result.costs.offered.add_multiple == @add_multiple
  claim result.buffer_limit == @buffers and result.budget == @budget
  claim result.word_bits == (@word_bits else 64)
  claim if @points is some(given) { result.candidates == given.all }

  shape = Shape { left: @left, right: @right }
  word_bits = @word_bits else 64
  Request {
    shape,
    candidates: @points?.all else default_candidates(shape.coefficient_count(), word_bits),
    costs: Costs {
      add: @add,
      shift: @shift,
      divide: @divide,
      multiply: @multiply,
      offered: Fusions { add_shifted: @add_shifted, add_multiple: @add_multiple },
    },
    buffer_limit: @buffers,
    budget: @budget,
    word_bits,
  }
}

table NoRecipe | message: LogLine {
  too_wide     | "these points are too large for the search, which needs their powers to fit in {max_weight_bits} bits. Try fewer pieces or smaller points"
  narrow_word  | "too few of these points have products that fit in one extra word. Try fewer pieces, smaller points or a larger --word-bits"
  no_temporary | "no recipe without a temporary was found. Try --buffers 1, other points or a larger budget"
  not_found    | "no recipe was found whose values fit in one extra word. Try fewer pieces, smaller points or a larger budget"
}

fn report(options: Options) -> Text {
  // There's one contest, for these options, and its winner is what's printed and estimated.
  claim hold_contest.calls.size <= 1
  claim before hold_contest(request) { request == options.request() }
  claim before recipe_text(design, _) {
    last hold_contest returned found and found.standings.winner() == design
  }

  claim before estimate_text(design, _) {
    last hold_contest returned found and found.standings.winner() == design
  }

  request = options.request()
  findings = hold_contest(request)
  winner = findings.standings.winner() else {
    if request.candidates_with_headroom().size < request.shape.coefficient_count() {
      fail NoRecipe.narrow_word
    }

    if findings.set_count == 0 { fail NoRecipe.too_wide }
    fail if request.buffer_limit == 0 { NoRecipe.no_temporary } else { NoRecipe.not_found }
  }

  has_word_bits = options.word_bits is not none
  title = "Toom-Cook recipe for {options.left} x {options.right} pieces, at {Points { all: winner.points }}\n"
  case_count = try_out(winner.verified, options.words)
  timings = if options.time { table_sizes.map(size => measure(winner.verified, size)) } else { [] }
  [
    title,
    recipe_text(winner, in_whole_words: has_word_bits),
    search_text(findings, winner),
    checks_text(request.shape, options.words, case_count, names_word_size: has_word_bits),
    estimate_text(winner, timings),
  ].join("\n")
}

fn main() -> u8 {
  options = cli.read<Options>("toom") catch e { return cli.report(e) }
  text = report(options) catch e { return io.report(1, "toom: {e.message}") }
  io.with_stdout(print => print(text)) catch e { return io.report(3, "toom: output was lost: {e}") }
  0
}
