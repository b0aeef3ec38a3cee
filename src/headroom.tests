import random
import ./point { usual_points }
import ./recipe { product_forms }
import ./samples { points_of, typical_costs }
import ./searching { drafted }
import ./symbolic { fit_widths }
import ./word_size { program_fits_words }

test "a product of 256 times two pieces just fits in 8 bits, or one of 128 with a sign" {
  (text, is_ruled_out) = each(("15", false), ("16", true), ("-11", false), ("-12", true))
  expect lacks_headroom(points_of(text)[0], Shape { left: 2, right: 2 }, 8) == is_ruled_out
}

test "a row's largest scale is the last that verification finds room for" (seed: u32) {
  var rng = random.new(seed)
  shape = Shape { left: rng.between(2, 5), right: rng.between(2, 5) }
  word_bits = rng.between(8, 40)
  points = rng.sample(usual_points(24, 20, 64), shape.coefficient_count())
  draft = drafted(shape, points, typical_costs, 64)
  for at, form in product_forms(shape, draft.left, draft.right) {
    largest = Headroom(word_bits, shape).largest_scale(draft.start.rows[at])
    expect lacks_headroom(points[at], shape, word_bits) == (largest == 0)
    for scale in [largest, largest + 1] {
      program = fit_widths([form.map(entry => entry * scale)], [], [])
      expect program_fits_words(program, word_bits) == (scale == largest)
    }
  }
}
