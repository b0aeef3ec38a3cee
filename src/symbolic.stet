// Runs a program on unknowns. Every step is linear, so a buffer always holds a sum of multiples of
// the unknowns, and one run covers all operands.
import ./magnitudes { max_extra_bits }
import ./meaning { written }
import ./proofs/forms as checks
import ./proofs/products
import ./program { ExtraBits, Operation, Program, Step, Width, buffers_needed }

// How many times each unknown is in a value. No unknown is negative.
pub type Form = List<Int>

pub table Flaw | message: Str {
  unset_buffer | "it reads a buffer before writing it"
  remainder    | "a division or a right shift can leave a remainder"
  too_wide     | "a value can exceed its buffer's width"
}

fn exact_quotient(dividend: Int, divisor: Int) -> Int {
  require divisor > 0

  if dividend % divisor != 0 { fail Flaw.remainder }
  dividend / divisor
}

// Only the sum has to fit, since its terms are never stored.
fn fused_sum(first: Int, sign: Int, second: Int, factor: Int) -> Int {
  Int.of(i128(first) * sign + i128(second) * factor) else fail Flaw.too_wide
}

fn coefficient_after(operation: Operation, first: Int, second: Int) -> Int {
  claim if succeeds {
    result == checks.combined(operation, first, second) and checks.divides_evenly(operation, first)
  }

  match operation {
    :add(_, _) => first.checked_add(second) else fail Flaw.too_wide
    :subtract(_, _) => first.checked_sub(second) else fail Flaw.too_wide
    :shift_left(_, bits) => first.checked_mul(1 << bits) else fail Flaw.too_wide
    :shift_right(_, bits) => exact_quotient(first, 1 << bits)
    :divide(_, divisor) => exact_quotient(first, divisor)
    :add_shifted(_, _, bits, signs) => fused_sum(first, signs.first, second, signs.second << bits)
    :add_multiple(_, _, factor) => fused_sum(first, 1, second, factor)
  }
}

// The form of an operation's result, given that of each buffer in use.
pub fn form_after(operation: Operation, forms: [Form]) -> Form {
  claim if succeeds {
    result == checks.form_of(operation, forms) and checks.is_exact_form(operation, forms)
  }

  (first, second) = operation.sources()
  if first >= forms.size or second >= forms.size { fail Flaw.unset_buffer }

  var form = Form()
  for at, coefficient in forms[first] {
    invariant form == checks.combined_form(operation, forms[first][..at], forms[second])
    invariant every done in 0..at { checks.divides_evenly(operation, forms[first][done]) }

    form.push(coefficient_after(operation, coefficient, forms[second][at]))
  }

  form
}

// Writes a buffer, which may be the next one to come into use.
pub fn store(edit forms: List<Form>, target: Size, take form: Form) {
  claim if succeeds {
    target <= (old forms).size and forms == written(old forms, target, old form)
  }

  if target > forms.size { fail Flaw.unset_buffer }
  if target == forms.size { forms.push(form) } else { forms[target] = form }
}

// A value is highest when just the unknowns that add to it are at their largest, and lowest when
// just the others are. This returns how far it then is above and below zero, in multiples of the
// largest unknown.
fn reach(form: [Int]) -> (i128, i128) {
  claim result.0 == checks.reach_above(form) and result.1 == checks.reach_below(form)

  var above: i128 = 0, below: i128 = 0
  for coefficient in form {
    if coefficient > 0 { above += coefficient } else { below -= coefficient }
  }

  (above, below)
}

fn check_width(form: [Int], widths: [Width], buffer: Size) {
  claim if succeeds { checks.form_fits(form, widths, buffer) }

  width = widths.get(buffer) else fail Flaw.too_wide
  (above, below) = reach(form)
  limit = 1 << width.extra_bits
  if above > limit or below > if width.is_signed { limit } else { 0 } { fail Flaw.too_wide }
}

// Checks every step and every stated width, and returns the forms of the program's results.
pub fn trace_program(program: Program, inputs: [Form]) -> List<Form> {
  claim if succeeds {
    checks.passes(program, inputs) and result == checks.result_forms(program, inputs)
  }

  for buffer, form in inputs { check_width(form, program.widths, buffer) }

  var forms = copy inputs
  for at, step in program.steps {
    invariant forms == checks.forms_after(program.steps[..at], inputs)
    invariant checks.steps_pass(program.steps[..at], inputs, program.widths)

    form = form_after(step.operation, forms)
    check_width(form, program.widths, step.target)
    store(edit forms, step.target, form)
  }

  var results = List<Form>()
  for buffer in program.outputs { results.push(forms.get(buffer) else fail Flaw.unset_buffer) }
  results
}

// The narrowest width that holds all that `width` does, and also every value of `form`.
pub fn widened(width: Width, form: [Int]) -> Width {
  (above, below) = reach(form)
  var extra_bits: ExtraBits = width.extra_bits
  while max(above, below) > 1 << extra_bits {
    if extra_bits == max_extra_bits { fail Flaw.too_wide }
    extra_bits += 1
  }

  Width { extra_bits, is_signed: width.is_signed or below > 0 }
}

// Makes a program of these steps, with each buffer as narrow as it can be.
pub fn fit_widths(inputs: [Form], take steps: List<Step>, take outputs: List<Size>) -> Program {
  claim if succeeds {
    result.steps == old steps and result.widths.size == buffers_needed(old steps, inputs.size)
  }

  var forms = copy inputs, widths = inputs.map(form => widened(Width {}, form))
  for at, step in steps {
    invariant widths.size == forms.size == buffers_needed(steps[..at], inputs.size)

    store(edit forms, step.target, form_after(step.operation, forms))
    widths.grow_to(forms.size, Width {})
    widths[step.target] = widened(widths[step.target], forms[step.target])
  }

  Program { steps, widths, outputs }
}

// The form of one of `count` unknowns, or of 0 if `unknown` isn't one of them.
pub fn single_form(count: Size, unknown: Int) -> Form {
  claim result == products.single(count, unknown)

  var form = Form()
  for at in 0..count { form.push(Int(at == unknown)) }

  form
}

pub fn unknowns(count: Size) -> List<Form> {
  claim result == products.singles(count)

  List.filled_by(count, unknown => single_form(count, unknown))
}

fn scaled_form(factor: Int, form: [Int]) -> Form {
  claim if succeeds { result == products.scaled(factor, form) }

  var scaled = Form()
  for coefficient in form {
    scaled.push(factor.checked_mul(coefficient) else fail Flaw.too_wide)
  }

  scaled
}

// The product of two forms. Its unknowns are the products of one unknown from each, row by row.
pub fn product_form(left: [Int], right: [Int]) -> Form {
  claim if succeeds { result == products.outer(left, right) }

  var form = Form()
  for factor in left { form.append(scaled_form(factor, right)) }

  form
}
