// A verified recipe, with what's printed about it.
import ./costs { Costs }
import ./meaning { are_below, results, suits_words, value_at }
import ./point { Point }
import ./prices { keeps_to_offer, recipe_price }
import ./program { Program }
import ./proofs/points { has_weights, weights_give_values }
import ./recipe { Mistake, Pieces, Verified }
import ./symbolic { trace_program, unknowns }
import ./word_size { WordBits }

pub type Design {
  pub readonly points: List<Point>,
  pub readonly verified: Verified,
  pub readonly costs: Costs,
  pub readonly cost: Int,
  pub readonly word_bits: WordBits,
}
  // The cost is that of the recipe's own steps.
  claim @cost == recipe_price(@verified.recipe, @costs)
  claim keeps_to_offer(@verified.recipe, @costs)
  claim has_weights(@verified.recipe.left, @verified.recipe.shape.left, @points)
  claim has_weights(@verified.recipe.right, @verified.recipe.shape.right, @points)
  claim suits_words(@verified.recipe.left, @word_bits)
  claim suits_words(@verified.recipe.right, @word_bits)
  claim suits_words(@verified.recipe.untangle, @word_bits)

// The two factors of each product are the operands' values at the point that's listed for it.
pub proof fn evaluates_at_its_points(design: Design, a: [Int], b: [Int], base: Int) {
  require a.size == design.verified.recipe.shape.left, are_below(a, base)
  require b.size == design.verified.recipe.shape.right, are_below(b, base)

  claim results(design.verified.recipe.left, a) == design.points.map(point => value_at(point, a))
  claim results(design.verified.recipe.right, b) == design.points.map(point => value_at(point, b))

  weights_give_values(design.verified.recipe.left, design.points, a, base)
  weights_give_values(design.verified.recipe.right, design.points, b, base)
}

fn check_points(program: Program, pieces: Pieces, points: [Point]) {
  claim if succeeds { has_weights(program, pieces, points) }

  forms = trace_program(program, unknowns(pieces))
  if forms.size != points.size { fail Mistake.wrong_point }
  for at, point in points {
    weights = point.weights(pieces) else fail Mistake.wrong_point
    if weights != forms[at] { fail Mistake.wrong_point }
  }
}

// It fails unless the recipe evaluates both operands at these points, in this order, and fits
// words of this size.
pub fn Design.new(
  take points: List<Point>,
  take verified: Verified,
  costs: Costs,
  word_bits: WordBits,
) -> Design {
  claim if succeeds { result.word_bits == word_bits }
  claim if succeeds {
    result.points == old points and result.verified == old verified and result.costs == costs
  }

  check_points(verified.recipe.left, verified.recipe.shape.left, points)
  check_points(verified.recipe.right, verified.recipe.shape.right, points)
  if not verified.recipe.fits_words(word_bits) { fail Mistake.outgrows_word }
  cost = costs.of_recipe(verified.recipe)
  Design { points, verified, costs, cost, word_bits }
}

pub fn Design.temporaries(self) -> Int { @verified.recipe.temporaries() }
