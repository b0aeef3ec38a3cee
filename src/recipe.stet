// A multiplication recipe, and the check that it's right for all operands.
import ./meaning { are_below, assembled, leaves_pieces_alone, paired, results, runs_safely }
import ./program { Program }
import ./proofs/recipes { is_sound, passes_evaluation, sound_recipe_multiplies, starting_forms }
import ./proofs/forms { result_forms }
import ./proofs/products { diagonal, diagonals, singles }
import ./symbolic { Form, product_form, single_form, trace_program, unknowns }
import ./word_size { WordBits, program_fits_words }

// Long before 32 pieces, the values at the points outgrow their one extra word.
pub type Pieces = Int where 2 <= it <= 32

// How many pieces each operand is split into.
pub data Shape { left: Pieces, right: Pieces }

// How many coefficients the product has. That's also how many points and products it takes.
pub fn Shape.coefficient_count(self) -> Size { @left + @right - 1 }

// `left` and `right` combine each operand's pieces. Their results are multiplied in pairs, and
// `untangle` turns those products into the coefficients of the answer, lowest first.
pub data Recipe { shape: Shape, left: Program, right: Program, untangle: Program }

pub table Mistake  | message: Str {
  overwrites_piece | "it overwrites a piece of an operand"
  unpaired_value   | "its products don't match its pieces"
  wrong_point      | "it isn't evaluated at the points that are listed"
  outgrows_word    | "it needs wider words"
  wrong_answer     | "it gives the wrong answer"
}

// Only `verify` makes one of these, and nothing else is printed or run.
pub type Verified { pub readonly recipe: Recipe }
  claim is_sound(@recipe)

// A verified recipe multiplies any two operands exactly, with pieces of any size. On the way, no
// division leaves a remainder, no buffer exceeds its width and no piece is overwritten. No
// coefficient of the answer is negative, so each can be added in as an unsigned number.
pub proof fn multiplies_all_operands(verified: Verified, a: [Int], b: [Int], base: Int) {
  require a.size == verified.recipe.shape.left, are_below(a, base)
  require b.size == verified.recipe.shape.right, are_below(b, base)

  spec recipe = verified.recipe
  spec products = paired(results(recipe.left, a), results(recipe.right, b))
  claim assembled(results(recipe.untangle, products), base)
    == assembled(a, base) * assembled(b, base)
  claim runs_safely(recipe.left, a, base) and runs_safely(recipe.right, b, base)
  claim runs_safely(recipe.untangle, products, base * base)
  claim leaves_pieces_alone(recipe.left, a.size) and leaves_pieces_alone(recipe.right, b.size)
  claim every coefficient in results(recipe.untangle, products) { coefficient >= 0 }

  sound_recipe_multiplies(recipe, a, b, base)
}

// A coefficient of the answer is the sum of the products of left piece i and right piece j for
// which i + j is its power.
fn coefficient_form(shape: Shape, power: Size) -> Form {
  claim result == diagonal(shape.left, shape.right, power)

  var form = Form()
  for piece in 0..shape.left { form.append(single_form(shape.right, power - piece)) }

  form
}

fn coefficient_forms(shape: Shape) -> List<Form> {
  claim result == diagonals(shape.left, shape.right, shape.left + shape.right - 1)

  var forms = List<Form>()
  for power in 0..shape.coefficient_count() {
    invariant forms == diagonals(shape.left, shape.right, power)

    forms.push(coefficient_form(shape, power))
  }

  forms
}

fn trace_evaluation(program: Program, pieces: Pieces, count: Size) -> List<Form> {
  claim if succeeds {
    passes_evaluation(program, pieces, count) and result == result_forms(program, singles(pieces))
  }

  if program.steps.any(step => step.target < pieces) { fail Mistake.overwrites_piece }
  if program.outputs.size != count { fail Mistake.unpaired_value }
  trace_program(program, unknowns(pieces))
}

// The forms of the products that untangling starts from.
pub fn product_forms(shape: Shape, left: Program, right: Program) -> List<Form> {
  claim if succeeds { result == starting_forms(shape, left, right) }
  claim if succeeds {
    passes_evaluation(left, shape.left, shape.coefficient_count())
  }

  claim if succeeds {
    passes_evaluation(right, shape.right, shape.coefficient_count())
  }

  count = shape.coefficient_count()
  left_forms = trace_evaluation(left, shape.left, count)
  right_forms = trace_evaluation(right, shape.right, count)

  var forms = List<Form>()
  for at, left_form in left_forms { forms.push(product_form(left_form, right_forms[at])) }
  forms
}

pub fn verify(take recipe: Recipe) -> Verified {
  claim if succeeds { result.recipe == old recipe }

  products = product_forms(recipe.shape, recipe.left, recipe.right)
  if trace_program(recipe.untangle, products) != coefficient_forms(recipe.shape) {
    fail Mistake.wrong_answer
  }

  Verified { recipe }
}

// How many buffers untangling needs beyond the one for each product.
pub fn Recipe.temporaries(self) -> Int { @untangle.widths.size - @shape.coefficient_count() }

pub fn Recipe.fits_words(self, word_bits: WordBits) -> Bool {
  program_fits_words(@left, word_bits)
    and program_fits_words(@right, word_bits)
    and program_fits_words(@untangle, word_bits)
}
