import ./recipe { verify }
import ./samples { points_of, toom_3 }

test "Toom-3's cost, worked by hand" {
  // Each operand takes 5 additions and a shift. Untangling takes 8, 3 shifts and a division.
  costs = Costs { add: 1, shift: 100, divide: 10_000, multiply: 1_000_000 }
  expect Design(points_of("0,1,-1,2,inf"), verify(toom_3()), costs).cost == 2 * 105 + 2 * 10_308
}
