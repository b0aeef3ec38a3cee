import random
import ./plain_search { can_finish_supports }

test "it agrees with taking the first pivot each time" (seed: u32) {
  var rng = random.new(seed)
  count = rng.between(3, 3 + rng.below(max_points - 2))
  density = rng.below(100)

  // A matrix that can be inverted has an entry for each row in a column of its own.
  var columns = List.filled_by(count, column => column), supports = [u32(0); max_points]
  rng.shuffle(edit columns)
  for row, own in columns {
    for column in 0..count {
      supports[row] |= u32(column == own or rng.below(100) < density) << column
    }
  }

  expect can_finish(supports, count)
    == can_finish_supports(supports[..count].map(support => u64(support)))
  for row in 0..count {
    expect (((rows_within(supports[0], supports, count) >> row) & 1) == 1)
      == ((supports[row] & ~supports[0]) == 0)
  }
}
