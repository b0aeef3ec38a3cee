// What the symbolic run checks, and why a program that passes is right for all values.
import ../meaning {
  are_below, fits, held, is_exact, is_safe, result_of, results, runs_safely, values_after, written,
}
import ../program { Operation, Program, Step, Width }

// The value of a form when its unknowns are `x`.
pub spec fn value(form: [Int], x: [Int]) -> Int {
  last = form.last() else return 0
  value(form[..form.size - 1], x) + last * held(x, form.size - 1)
}

pub spec fn values(forms: [[Int]], x: [Int]) -> [Int] { forms.map(form => value(form, x)) }

pub spec fn combined(operation: Operation, first: Int, second: Int) -> Int {
  match operation {
    :add(_, _) => first + second
    :subtract(_, _) => first - second
    :shift_left(_, bits) => first * (1 << bits)
    :shift_right(_, bits) => first / (1 << bits)
    :divide(_, divisor) => first / divisor
    :add_shifted(_, _, bits, signs) => signs.first * first + signs.second * second * (1 << bits)
    :add_multiple(_, _, factor) => first + second * factor
  }
}

pub spec fn divides_evenly(operation: Operation, first: Int) -> Bool {
  match operation {
    :add(_, _) | :subtract(_, _) | :shift_left(_, _) => true
    :add_shifted(_, _, _, _) | :add_multiple(_, _, _) => true
    :shift_right(_, bits) => first % (1 << bits) == 0
    :divide(_, divisor) => first % divisor == 0
  }
}

pub spec fn combined_form(operation: Operation, first: [Int], second: [Int]) -> [Int] {
  claim result.size == first.size

  last = first.last() else return []
  at = first.size - 1
  combined_form(operation, first[..at], second) + [combined(operation, last, held(second, at))]
}

pub spec fn form_in(forms: [[Int]], buffer: Int) -> [Int] {
  if 0 <= buffer < forms.size { forms[buffer] } else { [] }
}

pub spec fn form_of(operation: Operation, forms: [[Int]]) -> [Int] {
  (first, second) = operation.sources()
  combined_form(operation, form_in(forms, first), form_in(forms, second))
}

pub spec fn is_exact_form(operation: Operation, forms: [[Int]]) -> Bool {
  (first, second) = operation.sources()
  first < forms.size
    and second < forms.size
    and every at in 0..forms[first].size { divides_evenly(operation, forms[first][at]) }
}

pub spec fn forms_after(steps: [Step], inputs: [[Int]]) -> [[Int]] {
  step = steps.last() else return inputs
  forms = forms_after(steps[..steps.size - 1], inputs)
  written(forms, step.target, form_of(step.operation, forms))
}

pub spec fn result_forms(program: Program, inputs: [[Int]]) -> [[Int]] {
  forms = forms_after(program.steps, inputs)
  program.outputs.map(buffer => form_in(forms, buffer))
}

pub spec fn reach_above(form: [Int]) -> Int {
  claim result >= 0

  last = form.last() else return 0
  reach_above(form[..form.size - 1]) + max(last, 0)
}

pub spec fn reach_below(form: [Int]) -> Int {
  claim result >= 0

  last = form.last() else return 0
  reach_below(form[..form.size - 1]) + max(-last, 0)
}

pub spec fn form_fits(form: [Int], widths: [Width], buffer: Int) -> Bool {
  if not (0 <= buffer < widths.size) { return false }
  limit = 1 << widths[buffer].extra_bits
  reach_above(form) <= limit
    and reach_below(form) <= if widths[buffer].is_signed { limit } else { 0 }
}

pub spec fn step_passes(step: Step, forms: [[Int]], widths: [Width]) -> Bool {
  is_exact_form(step.operation, forms)
    and step.target <= forms.size
    and form_fits(form_of(step.operation, forms), widths, step.target)
}

pub spec fn steps_pass(steps: [Step], inputs: [[Int]], widths: [Width]) -> Bool {
  step = steps.last() else return true
  earlier = steps[..steps.size - 1]
  steps_pass(earlier, inputs, widths) and step_passes(step, forms_after(earlier, inputs), widths)
}

pub spec fn passes(program: Program, inputs: [[Int]]) -> Bool {
  (every buffer in 0..inputs.size { form_fits(inputs[buffer], program.widths, buffer) })
    and steps_pass(program.steps, inputs, program.widths)
    and every at in 0..program.outputs.size {
      program.outputs[at] < forms_after(program.steps, inputs).size
    }
}

pub spec fn all_sized(forms: [[Int]], size: Int) -> Bool {
  every at in 0..forms.size { forms[at].size == size }
}

proof fn value_within_reach(form: [Int], x: [Int], unit: Int) {
  require unit >= 1, are_below(x, unit)
  claim -reach_below(form) * (unit - 1) <= value(form, x) <= reach_above(form) * (unit - 1)

  last = form.last() else return
  value_within_reach(form[..form.size - 1], x, unit)
  unknown = held(x, form.size - 1)
  prove 0 <= unknown <= unit - 1
  prove -max(-last, 0) * (unit - 1) <= last * unknown <= max(last, 0) * (unit - 1)
}

proof fn value_fits(form: [Int], x: [Int], widths: [Width], buffer: Int, unit: Int) {
  require unit >= 1, are_below(x, unit), form_fits(form, widths, buffer)
  claim fits(value(form, x), widths, buffer, unit)

  value_within_reach(form, x, unit)
}

proof fn quotient_of_sum(earlier: Int, last: Int, unknown: Int, divisor: Int) {
  require divisor > 0, earlier % divisor == 0, last % divisor == 0
  claim (earlier + last * unknown) % divisor == 0
  claim (earlier + last * unknown) / divisor == earlier / divisor + last / divisor * unknown
}

// Every operation is linear, so it can be done to a form or to its value.
proof fn operation_is_linear(operation: Operation, first: [Int], second: [Int], x: [Int]) {
  require first.size <= second.size
  require every at in 0..first.size { divides_evenly(operation, first[at]) }
  claim divides_evenly(operation, value(first, x))
  claim value(combined_form(operation, first, second), x)
    == combined(operation, value(first, x), value(second[..first.size], x))

  last = first.last() else return
  at = first.size - 1
  operation_is_linear(operation, first[..at], second, x)
  match operation {
    :shift_right(_, bits) => quotient_of_sum(value(first[..at], x), last, held(x, at), 1 << bits)
    :divide(_, divisor) => quotient_of_sum(value(first[..at], x), last, held(x, at), divisor)
    else => {}
  }
}

proof fn step_is_sound(step: Step, forms: [[Int]], widths: [Width], x: [Int], unit: Int) {
  require unit >= 1, are_below(x, unit), all_sized(forms, x.size), step_passes(step, forms, widths)
  claim is_safe(step, values(forms, x), widths, unit)
  claim result_of(step.operation, values(forms, x)) == value(form_of(step.operation, forms), x)
  claim form_of(step.operation, forms).size == x.size

  (first, second) = step.operation.sources()
  operation_is_linear(step.operation, forms[first], forms[second], x)
  prove forms[second][..forms[first].size] == forms[second]
  value_fits(form_of(step.operation, forms), x, widths, step.target, unit)
}

proof fn steps_are_sound(steps: [Step], inputs: [[Int]], widths: [Width], x: [Int], unit: Int) {
  require unit >= 1,
    are_below(x, unit),
    all_sized(inputs, x.size),
    steps_pass(steps, inputs, widths)
  claim values_after(steps, values(inputs, x)) == values(forms_after(steps, inputs), x)
  claim all_sized(forms_after(steps, inputs), x.size)
  claim every at in 0..steps.size {
    is_safe(steps[at], values_after(steps[..at], values(inputs, x)), widths, unit)
  }

  step = steps.last() else return
  earlier = steps[..steps.size - 1]
  steps_are_sound(earlier, inputs, widths, x, unit)
  step_is_sound(step, forms_after(earlier, inputs), widths, x, unit)
}

pub proof fn program_is_sound(program: Program, inputs: [[Int]], x: [Int], unit: Int) {
  require unit >= 1, are_below(x, unit), all_sized(inputs, x.size), passes(program, inputs)
  claim runs_safely(program, values(inputs, x), unit)
  claim results(program, values(inputs, x)) == values(result_forms(program, inputs), x)
  claim all_sized(result_forms(program, inputs), x.size)

  steps_are_sound(program.steps, inputs, program.widths, x, unit)
  prove every buffer in 0..inputs.size {
    fits(value(inputs[buffer], x), program.widths, buffer, unit)
  } by {
    value_fits(inputs[buffer], x, program.widths, buffer, unit)
  }
}
