// Runs a verified recipe on word arrays, with schoolbook multiplication for its products.
part proofs/runs

import ./meaning {
  are_below, assembled, fits, is_exact, is_safe, paired, result_of, results, runs_safely,
  values_after, written,
}
import ./numbers { place, signed, unsigned, wraps_to }
import ./program { Operation, Program, Step, Width }
import ./proofs/forms { combined, divides_evenly }
import ./proofs/places { laps, part_changes, place_of_sum, product_fits, split_at, wraps_by, zeros }
import ./recipe { Verified, multiplies_all_operands }
import ./words

// Each buffer has one word on top for its extra bits and its sign.
type Buffers = List<List<u64>>

fn buffers_for(program: Program, size: Size) -> Buffers {
  claim are_sized(result, size)

  List.filled(program.widths.size, List.filled(size + 1, u64(0)))
}

// Holds all the memory that a recipe needs for pieces of one size.
pub type Runner {
  pub readonly verified: Verified,
  pub readonly piece_words: Size,
  left: Buffers,
  right: Buffers,
  products: Buffers,
}
  claim are_sized(@left, @piece_words) and are_sized(@right, @piece_words)
  claim are_sized(@products, 2 * @piece_words)

pub fn Runner.new(verified: Verified, piece_words: Size) -> Runner {
  recipe = verified.recipe
  Runner {
    verified,
    piece_words,
    left: buffers_for(recipe.left, piece_words),
    right: buffers_for(recipe.right, piece_words),
    products: buffers_for(recipe.untangle, 2 * piece_words),
  }
}

// Verification rules this out, so it would take a bug in the word arithmetic.
fn check_width(buffer: [u64], width: Width) {
  excess = Int.wrap(buffer[buffer.size - 1]) >> width.extra_bits
  if excess != 0 and not (width.is_signed and excess == -1) { panic("a value exceeded its width") }
}

fn run_step(step: Step, edit buffers: [List<u64>], size: ProofOnly<Size>) {
  proved require are_sized(buffers, size)
  claim are_sized(buffers, size) and step.target < buffers.size
  claim every at in 0..buffers.size { at == step.target or buffers[at] == (old buffers)[at] }
  claim if is_exact(step.operation, numbers_in(old buffers)) {
    wraps_to(result_of(step.operation, numbers_in(old buffers)), buffers[step.target])
  }

  target = step.target
  (first, second) = step.operation.sources()
  if target != first and target != second and step.operation is not :add_shifted(_, _, _, _) {
    buffers.edit_two(target, first, (to, from) => to.copy_from(from))
  }

  match step.operation {
    :add(_, _) if first == second => words.shift_left(edit buffers[target], 1)
    :subtract(_, _) if first == second => buffers[target].fill(0)
    :add(_, _) => buffers.edit_two(
      target,
      if target == second { first } else { second },
      (sum, other) => { _ = words.add(edit sum, other) },
    )
    :subtract(_, _) if target == second => buffers.edit_two(target, first, (number, other) => {
      _ = words.subtract_from(edit number, other)
    })
    :subtract(_, _) => buffers.edit_two(target, second, (number, other) => {
      _ = words.subtract(edit number, other)
    })
    :shift_left(_, bits) => words.shift_left(edit buffers[target], bits)
    :shift_right(_, bits) => words.shift_right(edit buffers[target], bits)
    :divide(_, divisor) => words.divide_exactly(edit buffers[target], u64(divisor))
    :add_shifted(_, _, bits, signs) => {
      // Taking the target's words out of the list copies none of them.
      var number = replace(edit buffers[target], [])
      words.add_shifted(
        edit number,
        if first == target { none } else { buffers[first] },
        if second == target { none } else { buffers[second] },
        bits,
        signs,
      )
      buffers[target] = number
    }
    :add_multiple(_, _, factor) if factor > 0 => buffers.edit_two(target, second, (sum, other) => {
      _ = words.add_multiple(edit sum, other, u64(factor))
    })
    :add_multiple(_, _, factor) => buffers.edit_two(target, second, (number, other) => {
      _ = words.subtract_multiple(edit number, other, u64(-factor))
    })
  }

  proof operation_wraps(
    step.operation,
    (old buffers)[first],
    (old buffers)[second],
    buffers[target],
  )
}

fn run_program(program: Program, edit buffers: [List<u64>], start: ProofOnly<Start>) {
  proved require are_sized(buffers, start.size), are_held(start.inputs, buffers)
  proved require runs_safely(program, start.inputs, place(start.size))
  claim are_sized(buffers, start.size)
    and are_held(values_after(program.steps, start.inputs), buffers)

  for at, step in program.steps {
    // The buffers hold just what whole numbers would.
    invariant are_held(values_after(program.steps[..at], start.inputs), buffers)

    spec before = buffers
    run_step(step, edit buffers, proof_only(start.size))
    proof step_is_held(
      step,
      values_after(program.steps[..at], start.inputs),
      before,
      buffers,
      program.widths,
      start.size,
    )
    check_width(buffers[step.target], program.widths[step.target])
  }
}

fn evaluate(program: Program, operand: [u64], pieces: Size, size: Size, edit buffers: [List<u64>]) {
  proved require are_sized(buffers, size), operand.size == pieces * size
  proved require runs_safely(program, pieces_of(operand, size, pieces), place(size))
  claim are_sized(buffers, size)
  claim are_held(values_after(program.steps, pieces_of(operand, size, pieces)), buffers)

  for piece in 0..pieces {
    load(edit buffers[piece], operand[piece * size..(piece + 1) * size])
  }

  run_program(
    program,
    edit buffers,
    proof_only(Start { inputs: pieces_of(operand, size, pieces), size }),
  )
}

fn load(edit buffer: [u64], piece: [u64]) {
  require buffer.size == piece.size + 1
  claim signed(buffer) == unsigned(piece)

  buffer[..piece.size].copy_from(piece)
  buffer[piece.size] = 0
}

// Adds the coefficients into the answer, each from its own place upward. The top word of the last
// one is past the end of the answer, and is 0.
fn assemble(
  edit answer: [u64],
  buffers: [List<u64>],
  outputs: [Size],
  size: Size,
  coefficients: ProofOnly<Values>,
) {
  proved require are_results(coefficients.all, buffers, outputs)
  proved require every coefficient in coefficients.all { coefficient >= 0 }
  proved require assembled(coefficients.all, place(size)) < place(answer.size)
  claim unsigned(answer) == assembled(coefficients.all, place(size))

  answer.fill(0)
  proof zeros(answer)
  for power, buffer in outputs {
    invariant unsigned(answer) == assembled(coefficients.all[..power], place(size))

    spec before = answer
    start = power * size
    words.add_shorter(edit answer[start..], buffers[buffer].first_items(answer.size - start))
    proof coefficient_fits(coefficients.all, power, buffers[buffer], size, answer.size)
    proof part_changes(before, answer, start, answer.size)
  }
}

pub fn Runner.multiply(
  edit self,
  edit answer: [u64],
  left: [u64],
  right: [u64],
  multiplier: words.Multiplier = words.multiply,
) {
  require left.size == @verified.recipe.shape.left * @piece_words
  require right.size == @verified.recipe.shape.right * @piece_words
  require answer.size == left.size + right.size
  claim unsigned(answer) == unsigned(left) * unsigned(right)

  recipe = @verified.recipe
  size = @piece_words
  spec a = pieces_of(left, size, recipe.shape.left)
  spec b = pieces_of(right, size, recipe.shape.right)
  spec products = paired(results(recipe.left, a), results(recipe.right, b))
  proof pieces_make_number(left, size, recipe.shape.left)
  proof pieces_make_number(right, size, recipe.shape.right)
  proof multiplies_all_operands(@verified, a, b, place(size))
  proof place_of_sum(size, size)
  proof product_fits(left, right)

  evaluate(recipe.left, left, recipe.shape.left, size, edit @left)
  evaluate(recipe.right, right, recipe.shape.right, size, edit @right)
  for at, buffer in recipe.left.outputs {
    invariant are_sized(@products, 2 * size) and are_held(products[..at], @products)

    words.multiply_signed(
      edit @products[at],
      @left[buffer],
      @right[recipe.right.outputs[at]],
      multiplier,
    )
    proof fits_in_buffer(products[at], @products[at], recipe.untangle.widths, at)
    check_width(@products[at], recipe.untangle.widths[at])
  }

  run_program(
    recipe.untangle,
    edit @products,
    proof_only(Start { inputs: products, size: 2 * size }),
  )
  assemble(
    edit answer,
    @products,
    recipe.untangle.outputs,
    size,
    proof_only(Values { all: results(recipe.untangle, products) }),
  )
}
