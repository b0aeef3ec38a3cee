// A multiplication recipe, and the check that it's right for all operands.
import ./program { Program }
import ./symbolic { Form, product_form, trace_program, unknowns }

// Long before 32 pieces, the values at the points outgrow their one extra word.
pub type Pieces = Int where 2 <= it <= 32

// How many pieces each operand is split into.
pub data Shape { left: Pieces, right: Pieces }

// How many coefficients the product has. That's also how many points and products it takes.
pub fn Shape.coefficient_count(self) -> Size { @left + @right - 1 }

// `left` and `right` combine each operand's pieces. Their results are multiplied in pairs, and
// `untangle` turns those products into the coefficients of the answer, lowest first.
pub data Recipe { shape: Shape, left: Program, right: Program, untangle: Program }

pub table Mistake  | message: Str {
  overwrites_piece | "it overwrites a piece of an operand"
  unpaired_value   | "its products don't match its pieces"
  wrong_answer     | "it gives the wrong answer"
}

// Only `verify` makes one of these, and nothing else is printed or run.
pub type Verified { pub readonly recipe: Recipe }

// The forms of the answer's coefficients. Coefficient k is the sum of the products of left piece i
// and right piece j for which i + j = k.
pub fn coefficient_forms(shape: Shape) -> List<Form> {
  List.filled_by(shape.coefficient_count(), k => {
    List.filled_by(shape.left * shape.right, at => Int(at / shape.right + at % shape.right == k))
  })
}

fn trace_evaluation(program: Program, pieces: Pieces, count: Size) -> List<Form> {
  if program.steps.any(step => step.target < pieces) { fail Mistake.overwrites_piece }
  if program.outputs.size != count { fail Mistake.unpaired_value }
  trace_program(program, unknowns(pieces))
}

// The forms of the products that untangling starts from.
pub fn product_forms(shape: Shape, left: Program, right: Program) -> List<Form> {
  count = shape.coefficient_count()
  left_forms = trace_evaluation(left, shape.left, count)
  right_forms = trace_evaluation(right, shape.right, count)

  var forms = List<Form>()
  for at, left_form in left_forms { forms.push(product_form(left_form, right_forms[at])) }
  forms
}

pub fn verify(take recipe: Recipe) -> Verified {
  products = product_forms(recipe.shape, recipe.left, recipe.right)
  if trace_program(recipe.untangle, products) != coefficient_forms(recipe.shape) {
    fail Mistake.wrong_answer
  }

  Verified { recipe }
}

// How many buffers untangling needs beyond the one for each product.
pub fn Recipe.temporaries(self) -> Int { @untangle.widths.size - @shape.coefficient_count() }
