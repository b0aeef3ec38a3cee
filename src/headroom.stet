// How large a multiple of a row a buffer's extra word can hold. This steers the search toward
// recipes that fit narrow words. It only sees one value at a time, so src/word_size has the last
// word on each recipe.
import ./point { Point }
import ./program { max_extra_bits }
import ./recipe { Shape }
import ./row { Row }
import ./word_size { WordBits }

// The shape doesn't matter with 64-bit words, where the search's own limit comes first.
pub data Headroom { word_bits: WordBits = 64, shape: Shape = Shape { left: 2, right: 2 } }

// The largest scale at which a row fits. It's 0 if none does.
pub fn Headroom.largest_scale(self, row: Row) -> Int {
  if @word_bits > max_extra_bits { return Int.max_value() }

  var above = 0, below = 0
  for power, entry in row.entries {
    // A coefficient of the answer is the sum of this many products of two pieces.
    products = min(min(power + 1, row.entries.size - power), min(@shape.left, @shape.right))
    if entry > 0 { above += entry * products } else { below -= entry * products }
  }

  (1 << (@word_bits - Int(below > 0))) / max(above, below)
}

// Whether the product at this point needs more than its extra word. It's false of a point that's
// too large for the search anyway.
pub fn Headroom.rules_out(self, point: Point) -> Bool {
  weights = point.weights(@shape.coefficient_count()) else return false
  @largest_scale(Row.of(weights) else return false) == 0
}
