// Writes what follows the recipe: how the search went, and how the recipe compares with schoolbook
// multiplication.
import ./contest { Findings }
import ./design { Design }
import ./estimate { Estimate }
import ./point { Points }
import ./prices { price_by_recipe, price_by_schoolbook, wins_from }
import ./recipe { Shape }
import ./trial { Timing }

fn temporaries_text(count: Int) -> Text { count.with_noun("temporary", "temporaries") }

// Also lists the cheapest recipes with fewer temporaries than the winner, to show what each buys,
// and then what the fused steps do.
pub fn search_text(findings: Findings, winner: Design) -> Text {
  sets = findings.set_count.with_noun("set of points", "sets of points")
  var text = "Search\n  Tried {findings.tried.with_noun("move", "moves")} on {sets}.\n"
  text.add(
    "  The winner costs {winner.cost}n to evaluate and untangle, with {temporaries_text(winner.temporaries())}.\n"
  )

  for design in findings.standings.runners_up() {
    text.add(
      "  With {temporaries_text(design.temporaries())}, the cheapest found costs {design.cost}n, at {Points { all: design.points }}.\n"
    )
  }

  if not winner.costs.offered.is_empty() {
    text.add(match findings.standings.unfused_cost {
      some(cost) => "  Without fused steps, the cheapest found costs {cost}n.\n"
      none => "  Without fused steps, no recipe was found.\n"
    })
  }

  text
}

fn operands_text(shape: Shape, piece_words: Int) -> Text {
  "{shape.left * piece_words} x {shape.right * piece_words}"
}

pub fn checks_text(shape: Shape, piece_words: Int, case_count: Int, names_word_size: Bool) -> Text {
  words = if names_word_size { "words of 64 bits" } else { "words" }
  "Checks\n"
    + "  Verified for all operands: the answer is right, no division leaves a remainder, and every\n"
    + "  value fits its width.\n"
    + "  Ran on {case_count} pairs of operands of {operands_text(shape, piece_words)} {words}, and matched schoolbook multiplication.\n"
}

// The sizes of piece that the estimate's table lists.
pub const table_sizes = [2, 4, 8, 16, 32, 64, 128, 256]

fn speedup_text(schoolbook: F64, recipe: F64) -> Text { "{(schoolbook / recipe).to_fixed(2)}x" }

fn formulas_text(estimate: Estimate) -> Text {
  "  Schoolbook costs {estimate.schoolbook}n^2, and the recipe {estimate.products}n^2 + {estimate.per_word}n + {estimate.fixed}.\n"
}

fn crossover_text(shape: Shape, size: Int) -> Text {
  "  The recipe wins from n = {size}, which is operands of {operands_text(shape, size)} words.\n"
}

fn table_row(shape: Shape, size: Int, schoolbook: i128, recipe: i128) -> List<Text> {
  [
    "{size}",
    operands_text(shape, size),
    "{schoolbook}",
    "{recipe}",
    speedup_text(F64(schoolbook), F64(recipe)),
  ]
}

// `timings` is empty, or has one for each of the table's sizes.
pub fn estimate_text(design: Design, timings: [Timing]) -> Text {
  // The formulas, the crossover and the table are all true of this recipe, at its costs.
  claim before formulas_text(stated) { stated.describes(design.verified.recipe, design.costs) }
  claim before crossover_text(_, size) { wins_from(design.verified.recipe, design.costs, size) }
  claim before table_row(_, size, schoolbook, recipe) {
    schoolbook == price_by_schoolbook(design.verified.recipe.shape, design.costs, size)
      and recipe == price_by_recipe(design.verified.recipe, design.costs, size)
  }

  shape = design.verified.recipe.shape
  estimate = Estimate(design.verified.recipe, design.costs)
  text = "Estimate\n{formulas_text(estimate)}{crossover_text(shape, estimate.crossover())}\n"

  var heading: List<Text> = ["n", "words", "schoolbook", "recipe", "speedup"]
  if not timings.is_empty() { heading.extend(["schoolbook ns", "recipe ns", "measured"]) }
  var rows: List<List<Text>> = [heading]
  for at, size in table_sizes {
    var row = table_row(shape, size, estimate.schoolbook_cost(size), estimate.recipe_cost(size))
    if timings.get(at) is some(timing) {
      row.extend([
        timing.schoolbook.to_fixed(0),
        timing.recipe.to_fixed(0),
        speedup_text(timing.schoolbook, timing.recipe),
      ])
    }

    rows.push(row)
  }

  text + right_aligned(rows)
}

fn right_aligned(rows: [List<Text>]) -> Text {
  var widths = List.filled(rows[0].size, 0), text = ""
  for row in rows {
    for column, cell in row { widths[column] = max(widths[column], cell.size) }
  }

  for row in rows {
    for column, cell in row { text.add("  {cell.pad_start(widths[column])}") }
    text.add("\n")
  }

  text
}
