// The points at which an operand, read as a polynomial in its pieces, is evaluated.
import ./magnitudes { roomy_weight_bits }
import ./proofs/points { weights_of }
import ./word_size { WordBits }

// A fraction in lowest terms. Infinity is 1/0.
pub data Point { numerator: Int, denominator: Int }
  where denominator >= 0, numerator > Int.min_value()

pub const infinity = Point { numerator: 1, denominator: 0 }

pub Point is Shown {
  fn text(self) -> Text {
    match @denominator {
      0 => "inf"
      1 => "{@numerator}"
      else => "{@numerator}/{@denominator}"
    }
  }
}

// Reads a point such as 2, -1/2 or inf.
pub fn Point.parse(text: Str) -> Point? {
  if text == "inf" { return infinity }

  (top, bottom) = text.trim_prefix("-").cut('/')
  magnitude = try top.parse_digits(10)
  denominator = try (bottom else "1").parse_digits(10)
  if denominator == 0 { return none }

  common = magnitude.gcd(denominator)
  sign = if text.starts_with("-") { -1 } else { 1 }
  Point { numerator: sign * magnitude / common, denominator: denominator / common }
}

pub fn Point.negated(self) -> Point { Point { ..self, numerator: -@numerator } }

// What each of `count` coefficients is multiplied by at this point, once the denominators are
// cleared. It's none if one of those doesn't fit in a word.
pub fn Point.weights(self, count: Size) -> List<Int>? {
  claim if result is some(weights) { weights == weights_of(self, count) }

  var weights = List<Int>()
  for power in 0..count {
    top = try @numerator.checked_pow(power)
    weights.push(try top.checked_mul(try @denominator.checked_pow(count - 1 - power)))
  }

  weights
}

// Points that are all different.
pub data Points { all: List<Point> }

pub Points is Shown {
  fn text(self) -> Text { @all.map(point => "{point}").join(",") }
}

pub Points is FromText {
  misfit = "must be different points with commas between them, as in 0,1,-1,1/2,inf"

  fn read(text: Str) -> Points? {
    var all = Set<Point>()
    for word in text.split(',') {
      if not all.add(try Point.parse(word.trim())) { return none }
    }

    Points { all: all.keys() }
  }
}

// How many more of the usual points than a recipe needs are candidates by default.
const spare_points = 4

// The candidates for `count` products, if none are given.
pub fn default_candidates(count: Size, word_bits: WordBits) -> List<Point> {
  var points = usual_points(count + spare_points, count - 1, word_bits)

  // Here 8 leaves too little room to be a usual point, but it makes for much cheaper recipes.
  if count is 17 | 18 { add_family(edit points, 8, 1) }
  points
}

// The first `count` of 0, infinity, 1, -1, 2, -2, 1/2, -1/2, 4 and so on. A power of two only takes
// shifts, so those are used while their powers up to `degree` leave room for untangling, and fit in
// a word.
pub fn usual_points(count: Size, degree: Size, word_bits: WordBits) -> List<Point> {
  var points: List<Point> = [Point { numerator: 0, denominator: 1 }, infinity]
  for bits in 0..=min(roomy_weight_bits, word_bits - 1) / degree {
    if points.size < count { add_family(edit points, 1 << bits, 1) }
  }

  var high = 2
  while points.size < count {
    for low in 1..high {
      if high.gcd(low) == 1 { add_family(edit points, high, low) }
    }

    high += 1
  }

  points.truncate(count)
  points
}

// Whether the point's powers up to `degree` leave room for untangling, which in a narrow word takes
// about a quarter of its bits.
pub fn Point.leaves_room(self, degree: Size, word_bits: WordBits) -> Bool {
  power = max(@numerator.abs(), @denominator).checked_pow(degree) else return false
  power <= 1 << min(roomy_weight_bits, 3 * word_bits / 4)
}

// Adds a fraction, its reciprocal and their negatives, whose values have much in common.
fn add_family(edit points: List<Point>, high: Int, low: Int) {
  for (numerator, denominator) in [(high, low), (-high, low), (low, high), (-low, high)] {
    _ = points.push_unique(Point { numerator, denominator })
  }
}
