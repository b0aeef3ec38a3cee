import ./costs { Fusions }
import ./program { Width }
import ./recipe { verify }
import ./samples { fused_karatsuba, karatsuba, points_of, toom_3, typical_costs }

test "Toom-3's cost, worked by hand" {
  // Each operand takes 5 additions and a shift. Untangling takes 8, 3 shifts and a division.
  costs = Costs { add: 1, shift: 100, divide: 10_000, multiply: 1_000_000 }
  expect Design(points_of("0,1,-1,2,inf"), verify(toom_3()), costs, 64).cost == 2 * 105 + 2 * 10_308
}

test "a fused recipe's cost, worked by hand" {
  offered = Fusions { add_shifted: 100, add_multiple: 10_000 }
  costs = Costs { ..typical_costs, add: 1, divide: 1_000_000, offered }
  design = Design(points_of("0,-3,inf"), verify(fused_karatsuba()), costs, 64)
  expect design.cost == 101 + 10_100 + 2 * 1_010_101
}

test "a recipe can't be listed under other points, or in another order" {
  points = points_of(each("0,1,inf", "inf,-1,0", "0,-1", "0,-1,inf,2"))
  expect Design(points, verify(karatsuba()), typical_costs, 64) fails :wrong_point
}

test "a recipe can't be listed for words that are too narrow for one of its buffers" {
  var recipe = karatsuba()
  edit program = match each(0..3) {
    0 => recipe.left
    1 => recipe.right
    else => recipe.untangle
  }

  program.widths[2] = Width { extra_bits: 8, is_signed: true }
  expect Design(points_of("0,-1,inf"), verify(recipe), typical_costs, 9).word_bits == 9
  expect Design(points_of("0,-1,inf"), verify(recipe), typical_costs, 8) fails :outgrows_word
}
