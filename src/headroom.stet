// A guide for the search: how large a multiple of a row a buffer's extra word can hold. It only
// sees one value at a time, so a recipe that keeps to it may still not fit. src/word_size decides.
import ./magnitudes { max_extra_bits }
import ./point { Point }
import ./recipe { Shape }
import ./row { Row, bits_in }
import ./word_size { WordBits }

// It's ample if every recipe that verifies fits the words. Then only the search's own limit counts.
pub type Headroom = ample | narrow(word_bits: WordBits, shape: Shape)

pub fn Headroom.new(word_bits: WordBits, shape: Shape) -> Headroom {
  if word_bits > max_extra_bits { :ample } else { :narrow(word_bits, shape) }
}

pub inline fn Headroom.is_ample(self) -> Bool { self is :ample }

// The largest scale at which the extra word has room for a row. It's 0 if it has none.
pub inline fn Headroom.largest_scale(self, row: Row) -> Int {
  :narrow(word_bits, shape) = self else return Int.max_value()

  var above = 0, below = 0
  for power, entry in row.entries {
    // A coefficient of the answer is the sum of this many products of two pieces.
    products = min(min(power + 1, row.entries.size - power), min(shape.left, shape.right))
    if entry > 0 { above += entry * products } else { below -= entry * products }
  }

  (1 << (word_bits - Int(below > 0))) / max(above, below)
}

// The largest scale at which a move may use a row. That keeps to the search's own limit too.
pub inline fn Headroom.scale_limit(self, row: Row) -> Int {
  min(@largest_scale(row), (1 << max(row.room(), 0)) - 1)
}

// How many times an odd scale can be doubled within that limit. It's negative if it's already over.
pub inline fn Headroom.most_twos(self, row: Row, odd: Int) -> Int {
  if @is_ample() { row.room() - bits_in(odd) } else { bits_in(@scale_limit(row) / odd) - 1 }
}

// Whether the product at this point needs more than its extra word. It's false of a point that's
// too large for the search anyway.
pub fn lacks_headroom(point: Point, shape: Shape, word_bits: WordBits) -> Bool {
  weights = point.weights(shape.coefficient_count()) else return false
  Headroom(word_bits, shape).largest_scale(Row.of(weights) else return false) == 0
}
