// Writes the program that combines an operand's pieces into its value at each point.
import ./costs { Costs, Fusions }
import ./digits { Digits }
import ./magnitudes { max_extra_bits }
import ./point { Point }
import ./program { Operation, Program, Step, Term, combination }
import ./recipe { Pieces }
import ./symbolic { Flaw, fit_widths, unknowns }

type Writer {
  costs: Costs,
  usable: Fusions,
  pieces: Pieces,
  buffer_count: Size,
  free: List<Size> = [],
  steps: List<Step> = [],
}

// Adds a step, and returns the buffer that it writes. That's `preferred`, unless it's a piece.
fn Writer.write(edit self, operation: Operation, preferred: Size? = none) -> Size {
  target = if preferred is some(buffer) and buffer >= @pieces { buffer } else { @free_buffer() }
  @steps.push(Step { target, operation })
  target
}

fn Writer.free_buffer(edit self) -> Size {
  if @free.pop() is some(buffer) { return buffer }
  @buffer_count += 1
  @buffer_count - 1
}

// Makes a term's shift, unless it's cheaper to fuse it with each of the additions that read it.
fn Writer.readied(edit self, term: Term, additions: Int) -> Term {
  if term.bits == 0 or @usable.save_on_shift(@costs, term.bits, additions) { return term }
  Term { buffer: @write(@costs.left_shift(term.buffer, term.bits), term.buffer) }
}

// Sums multiples of the pieces by Horner's rule on the weights' binary digits.
fn Writer.digit_sum(edit self, weights: [Int]) -> Term {
  var terms = List<(Size, digits.Digit)>()
  for piece, weight in weights {
    for digit in Digits(weight) { terms.push((piece, digit)) }
  }

  // The highest digit is positive, so the sum can start as its piece.
  terms.sort_by(((_, digit)) => -digit.exponent)
  var sum = terms[0].0, exponent = terms[0].1.exponent
  for (piece, digit) in terms[1..] {
    above = @readied(Term { buffer: sum, bits: exponent - digit.exponent }, 1)
    sum = @write(combination(above, Term { buffer: piece }, digit.is_negative), above.buffer)
    exponent = digit.exponent
  }

  Term { buffer: sum, bits: exponent }
}

// Sums the weights in `start` by their digits, and then adds what's left of each in one fused step.
fn Writer.mixed_sum(edit self, weights: [Int], start: [Int]) -> Term {
  var sum = @digit_sum(start)
  bits = shared_twos(weights)
  if sum.bits > bits {
    sum.buffer = @write(@costs.left_shift(sum.buffer, sum.bits - bits), sum.buffer)
  }

  for piece, weight in weights {
    factor = (weight - start[piece]) >> bits
    if factor > 0 {
      _ = @write(:add_multiple(sum.buffer, piece, factor), sum.buffer)
    }
  }

  Term { buffer: sum.buffer, bits }
}

fn shared_twos(weights: [Int]) -> Int {
  var all_bits = 0
  for weight in weights { all_bits |= weight }
  all_bits.trailing_zeros()
}

// The ways to start a sum, which leave more and more of the hardest weights to be multiplied by.
// That's done in place, so each takes at least one step, which gives the sum a buffer.
fn starts_for(weights: [Int]) -> List<List<Int>> {
  unit = 1 << shared_twos(weights)
  var hardest = List.filled_by(weights.size, piece => piece).filter(piece => weights[piece] > unit)
  hardest.sort_by(piece => (-Digits(weights[piece]).size(), -weights[piece]))

  var start = copy weights, starts: List<List<Int>> = [weights]
  for piece in hardest {
    // If the others don't come to two units, this piece makes them up, by an addition or a shift.
    start[piece] = max(2 * unit - (start.sum() - start[piece]), 0)
    if weights[piece] - start[piece] >= 2 * unit { starts.push(start) }
  }

  starts
}

// Sums multiples of the pieces, in the cheapest of those ways. A tie goes to the plainest.
fn Writer.weighted_sum(edit self, weights: [Int]) -> Term {
  if weights.any(weight => weight >= 1 << (max_extra_bits - 1)) { fail Flaw.too_wide }
  if @usable.add_multiple is none { return @digit_sum(weights) }

  var best = copy weights, lowest = Int.max_value()
  for start in starts_for(weights) {
    var trial = Writer { costs: @costs, usable: @usable, pieces: @pieces, buffer_count: @pieces }
    _ = trial.mixed_sum(weights, start)
    cost = @costs.of_steps(trial.steps)
    if cost < lowest { (best, lowest) = (start, cost) }
  }

  @mixed_sum(weights, best)
}

fn Writer.weights_at(self, point: Point) -> List<Int> {
  point.weights(@pieces) else fail Flaw.too_wide
}

// The sum of the even pieces or of the odd ones, ready for that many additions. Together those give
// the value at a positive point, and their difference is the value at its negative.
fn Writer.half_sum(edit self, point: Point, parity: Int, additions: Int) -> Term {
  weights = @weights_at(point)
  sum = @weighted_sum(List.filled_by(@pieces, at => if at % 2 == parity { weights[at] } else { 0 }))
  @readied(sum, additions)
}

// The program's results are in the order of the points. It fails if one needs over an extra word.
// It has `usable` fused steps only where they cost less than plain steps.
pub fn evaluate(
  points: [Point],
  pieces: Pieces,
  costs: Costs,
  usable: Fusions = Fusions {},
) -> Program {
  var writer = Writer { costs, usable, pieces, buffer_count: pieces }, values = Map<Point, Size>()
  for point in points.filter(point => point.numerator < 0) {
    positive = point.negated()
    additions = 1 + Int(points.has(positive))
    even = writer.half_sum(positive, 0, additions)
    odd = writer.half_sum(positive, 1, additions)
    if points.has(positive) {
      values[positive] = writer.write(combination(even, odd, false))
    }

    (low, high) = (min(even.buffer, odd.buffer), max(even.buffer, odd.buffer))
    values[point] = writer.write(combination(even, odd, true), high)
    if low >= pieces { writer.free.push(low) }
  }

  // A point is in lowest terms, so one of its weights is odd, and no shift is left to make.
  var outputs = List<Size>()
  for point in points {
    outputs.push(values.get(point) else writer.weighted_sum(writer.weights_at(point)).buffer)
  }

  fit_widths(unknowns(pieces), writer.steps, outputs)
}
