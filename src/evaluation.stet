// Writes the program that combines an operand's pieces into its value at each point.
import ./costs { Costs }
import ./digits { Digits }
import ./point { Point }
import ./program { Operation, Program, Step, max_extra_bits }
import ./recipe { Pieces }
import ./symbolic { Flaw, fit_widths, unknowns }

type Writer {
  costs: Costs,
  pieces: Pieces,
  buffer_count: Size,
  free: List<Size> = [],
  steps: List<Step> = [],
}

// Adds a step, and returns the buffer that it writes. That's `preferred`, unless it's a piece.
fn Writer.write(edit self, operation: Operation, preferred: Size? = none) -> Size {
  target = if preferred is some(buffer) and buffer >= @pieces { buffer } else { @free_buffer() }
  @steps.push(Step { target, operation })
  target
}

fn Writer.free_buffer(edit self) -> Size {
  if @free.pop() is some(buffer) { return buffer }
  @buffer_count += 1
  @buffer_count - 1
}

fn Writer.shifted(edit self, buffer: Size, bits: Int) -> Size {
  if bits == 0 { buffer } else { @write(@costs.left_shift(buffer, bits), buffer) }
}

// Sums multiples of the pieces by Horner's rule on the weights' binary digits, and returns the
// buffer that holds the sum.
fn Writer.weighted_sum(edit self, weights: [Int]) -> Size {
  var terms = List<(Size, digits.Digit)>()
  for piece, weight in weights {
    if weight >= 1 << (max_extra_bits - 1) { fail Flaw.too_wide }
    for digit in Digits(weight) { terms.push((piece, digit)) }
  }

  // The highest digit is positive, so the sum can start as its piece.
  terms.sort_by(((_, digit)) => -digit.exponent)
  var sum = terms[0].0, exponent = terms[0].1.exponent
  for (piece, digit) in terms[1..] {
    sum = @shifted(sum, exponent - digit.exponent)
    sum = @write(if digit.is_negative { :subtract(sum, piece) } else { :add(sum, piece) }, sum)
    exponent = digit.exponent
  }

  @shifted(sum, exponent)
}

fn Writer.weights_at(self, point: Point) -> List<Int> {
  point.weights(@pieces) else fail Flaw.too_wide
}

// The sums of the even pieces and of the odd ones. Together they give the value at a positive
// point, and their difference is the value at its negative.
fn Writer.even_and_odd(edit self, point: Point) -> (Size, Size) {
  weights = @weights_at(point)
  even = @weighted_sum(List.filled_by(@pieces, at => if at % 2 == 0 { weights[at] } else { 0 }))
  odd = @weighted_sum(List.filled_by(@pieces, at => if at % 2 == 1 { weights[at] } else { 0 }))
  (even, odd)
}

// The program's results are in the order of the points. It fails if one needs over an extra word.
pub fn evaluate(points: [Point], pieces: Pieces, costs: Costs) -> Program {
  var writer = Writer { costs, pieces, buffer_count: pieces }, values = Map<Point, Size>()
  for point in points.filter(point => point.numerator < 0) {
    positive = point.negated()
    (even, odd) = writer.even_and_odd(positive)
    if points.has(positive) { values[positive] = writer.write(:add(even, odd)) }
    values[point] = writer.write(:subtract(even, odd), max(even, odd))
    if min(even, odd) >= pieces { writer.free.push(min(even, odd)) }
  }

  var outputs = List<Size>()
  for point in points {
    outputs.push(values.get(point) else writer.weighted_sum(writer.weights_at(point)))
  }

  fit_widths(unknowns(pieces), writer.steps, outputs)
}
