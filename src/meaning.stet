// What a program does to whole numbers of any size. The proofs are stated in these terms, and none
// of this is built.
import ./point { Point }
import ./program { Operation, Program, Step, Width }

pub spec fn held(values: [Int], buffer: Int) -> Int {
  if 0 <= buffer < values.size { values[buffer] } else { 0 }
}

pub spec fn result_of(operation: Operation, values: [Int]) -> Int {
  match operation {
    :add(first, second) => held(values, first) + held(values, second)
    :subtract(first, second) => held(values, first) - held(values, second)
    :shift_left(source, bits) => held(values, source) * (1 << bits)
    :shift_right(source, bits) => held(values, source) / (1 << bits)
    :divide(source, divisor) => held(values, source) / divisor
    :add_shifted(first, second, bits, signs) => {
      (plain, shifted) = (held(values, first), held(values, second) * (1 << bits))
      match signs {
        :sum => plain + shifted
        :difference => plain - shifted
        :reversed => shifted - plain
      }
    }
    :add_multiple(first, second, factor) => held(values, first) + held(values, second) * factor
  }
}

// The operation only reads buffers that have been written, and leaves no remainder.
pub spec fn is_exact(operation: Operation, values: [Int]) -> Bool {
  match operation {
    :add(first, second) | :subtract(first, second) => first < values.size and second < values.size
    :shift_left(source, _) => source < values.size
    :shift_right(source, bits) => source < values.size and values[source] % (1 << bits) == 0
    :divide(source, divisor) => source < values.size and values[source] % divisor == 0
    :add_shifted(first, second, _, _) | :add_multiple(first, second, _) =>
      first < values.size and second < values.size
  }
}

pub spec fn written<T: Exact>(buffers: [T], target: Size, value: T) -> [T] {
  if target < buffers.size { buffers.with_item_at(target, value) } else { buffers + [value] }
}

// What the buffers hold after these steps.
pub spec fn values_after(steps: [Step], inputs: [Int]) -> [Int] {
  step = steps.last() else return inputs
  values = values_after(steps[..steps.size - 1], inputs)
  written(values, step.target, result_of(step.operation, values))
}

pub spec fn results(program: Program, inputs: [Int]) -> [Int] {
  values = values_after(program.steps, inputs)
  program.outputs.map(buffer => held(values, buffer))
}

// The products of two programs' results, in pairs.
pub spec fn paired(left: [Int], right: [Int]) -> [Int] {
  range_list(0, left.size).map(at => held(left, at) * held(right, at))
}

// `unit` is the least number that's too large for a buffer with no extra bits.
pub spec fn fits(value: Int, widths: [Width], buffer: Int, unit: Int) -> Bool {
  if not (0 <= buffer < widths.size) { return false }
  limit = (1 << widths[buffer].extra_bits) * unit
  value < limit and value >= if widths[buffer].is_signed { -limit } else { 0 }
}

pub spec fn is_safe(step: Step, values: [Int], widths: [Width], unit: Int) -> Bool {
  is_exact(step.operation, values)
    and step.target <= values.size
    and fits(result_of(step.operation, values), widths, step.target, unit)
}

// No step leaves a remainder, no buffer ever holds a value outside its width, and each result is in
// a buffer that has been written.
pub spec fn runs_safely(program: Program, inputs: [Int], unit: Int) -> Bool {
  (every buffer in 0..inputs.size { fits(inputs[buffer], program.widths, buffer, unit) })
    and (every buffer in program.outputs { buffer < values_after(program.steps, inputs).size })
    and every at in 0..program.steps.size {
      is_safe(program.steps[at], values_after(program.steps[..at], inputs), program.widths, unit)
    }
}

// With words of this many bits, one extra word holds all that each width allows. No step shifts by
// a whole word, or has a constant of more than one.
pub spec fn suits_words(program: Program, word_bits: Int) -> Bool {
  (every width in program.widths {
    width.extra_bits <= if width.is_signed { word_bits - 1 } else { word_bits }
  })
    and every step in program.steps {
      match step.operation {
        :add(_, _) | :subtract(_, _) => true
        :shift_left(_, bits) | :shift_right(_, bits) => bits < word_bits
        :add_shifted(_, _, bits, _) => bits < word_bits
        :divide(_, divisor) => divisor < 1 << word_bits
        :add_multiple(_, _, factor) => -(1 << word_bits) < factor < 1 << word_bits
      }
    }
}

pub spec fn leaves_pieces_alone(program: Program, pieces: Int) -> Bool {
  every step in program.steps { step.target >= pieces }
}

// The number that has these pieces, lowest first.
pub spec fn assembled(pieces: [Int], base: Int) -> Int {
  top = pieces.last() else return 0
  assembled(pieces[..pieces.size - 1], base) + top * base.power(pieces.size - 1)
}

pub spec fn are_below(numbers: [Int], unit: Int) -> Bool {
  every at in 0..numbers.size { 0 <= numbers[at] < unit }
}

// What the coefficient of this power is multiplied by at a point, in a polynomial that has `count`
// of them, once the denominators are cleared.
pub spec fn weight(point: Point, count: Int, power: Int) -> Int {
  point.numerator.power(power) * point.denominator.power(count - 1 - power)
}

// An operand's value at a point. At infinity, that's its top piece.
pub spec fn value_at(point: Point, pieces: [Int]) -> Int {
  range_list(0, pieces.size).sum(power => weight(point, pieces.size, power) * held(pieces, power))
}
