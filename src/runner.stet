// Runs a verified recipe on word arrays, with schoolbook multiplication for its products.
import ./program { Program, Step, Width }
import ./recipe { Recipe, Verified }
import ./words

// Each buffer has one word on top for its extra bits and its sign.
type Buffers = List<List<u64>>

fn buffers_for(program: Program, size: Size) -> Buffers {
  List.filled(program.widths.size, List.filled(size + 1, u64(0)))
}

// Holds all the memory that a recipe needs for pieces of one size.
pub type Runner {
  recipe: Recipe,
  piece_words: Size,
  left: Buffers,
  right: Buffers,
  products: Buffers,
}

pub fn Runner.new(verified: Verified, piece_words: Size) -> Runner {
  recipe = verified.recipe
  Runner {
    recipe,
    piece_words,
    left: buffers_for(recipe.left, piece_words),
    right: buffers_for(recipe.right, piece_words),
    products: buffers_for(recipe.untangle, 2 * piece_words),
  }
}

// Verification rules this out, so it would take a bug in the word arithmetic.
fn check_width(buffer: [u64], width: Width) {
  excess = Int.wrap(buffer[buffer.size - 1]) >> width.extra_bits
  if excess != 0 and not (width.is_signed and excess == -1) { panic("a value exceeded its width") }
}

fn run_step(step: Step, edit buffers: [List<u64>]) {
  target = step.target
  (first, second) = step.operation.sources()
  if target != first and target != second {
    buffers.edit_two(target, first, (to, from) => to.copy_from(from))
  }

  match step.operation {
    :add(_, _) if first == second => words.shift_left(edit buffers[target], 1)
    :subtract(_, _) if first == second => buffers[target].fill(0)
    :add(_, _) => buffers.edit_two(
      target,
      if target == second { first } else { second },
      (sum, other) => { _ = words.add(edit sum, other) },
    )
    :subtract(_, _) if target == second => buffers.edit_two(target, first, (number, other) => {
      _ = words.subtract_from(edit number, other)
    })
    :subtract(_, _) => buffers.edit_two(target, second, (number, other) => {
      _ = words.subtract(edit number, other)
    })
    :shift_left(_, bits) => words.shift_left(edit buffers[target], bits)
    :shift_right(_, bits) => words.shift_right(edit buffers[target], bits)
    :divide(_, divisor) => words.divide_exactly(edit buffers[target], u64(divisor))
  }
}

fn run_program(program: Program, edit buffers: [List<u64>]) {
  for step in program.steps {
    run_step(step, edit buffers)
    check_width(buffers[step.target], program.widths[step.target])
  }
}

fn evaluate(program: Program, operand: [u64], size: Size, edit buffers: [List<u64>]) {
  for piece in 0..operand.size / size {
    buffers[piece][..size].copy_from(operand[piece * size..(piece + 1) * size])
  }

  run_program(program, edit buffers)
}

// Adds a coefficient into the answer from its place upward. The top word of the last one is past
// the end of the answer, and is 0.
fn add_coefficient(edit answer: [u64], coefficient: [u64]) {
  words.add_shorter(edit answer, coefficient.first_items(answer.size))
}

pub fn Runner.multiply(
  edit self,
  edit answer: [u64],
  left: [u64],
  right: [u64],
  multiplier: words.Multiplier = words.multiply,
) {
  require left.size == @recipe.shape.left * @piece_words
  require right.size == @recipe.shape.right * @piece_words
  require answer.size == left.size + right.size

  evaluate(@recipe.left, left, @piece_words, edit @left)
  evaluate(@recipe.right, right, @piece_words, edit @right)
  for at, buffer in @recipe.left.outputs {
    words.multiply_signed(
      edit @products[at],
      @left[buffer],
      @right[@recipe.right.outputs[at]],
      multiplier,
    )
    check_width(@products[at], @recipe.untangle.widths[at])
  }

  run_program(@recipe.untangle, edit @products)
  answer.fill(0)
  for power, buffer in @recipe.untangle.outputs {
    add_coefficient(edit answer[power * @piece_words..], @products[buffer])
  }
}
