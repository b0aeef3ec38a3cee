import ./samples { karatsuba, step, toom_3 }

expect verify(karatsuba()).recipe.temporaries() == 0
expect verify(toom_3()).recipe.temporaries() == 1

test "a recipe that lacks any one step is refused" {
  var recipe = toom_3()
  _ = recipe.untangle.steps.remove(each(0..12))
  expect verify(recipe) fails _
}

test "a recipe whose results are out of order is refused" {
  var recipe = toom_3()
  recipe.untangle.outputs.swap(1, 3)
  expect verify(recipe) fails Mistake.wrong_answer
}

test "a recipe that divides too early is refused" {
  var recipe = toom_3()
  recipe.untangle.steps.swap(0, 1)
  expect verify(recipe) fails symbolic.Flaw.remainder
}

test "a recipe that understates a width is refused" {
  var recipe = toom_3()
  recipe.untangle.widths[3].extra_bits = 5  // The product at 2 is up to 49 times that of pieces.
  expect verify(recipe) fails symbolic.Flaw.too_wide
}

test "a recipe that changes its operand is refused" {
  var recipe = karatsuba()
  recipe.right.steps.push(step(0, :add(0, 1)))
  expect verify(recipe) fails Mistake.overwrites_piece
}

test "a recipe with a value that has no partner is refused" {
  var recipe = karatsuba()
  recipe.left.outputs.push(0)
  expect verify(recipe) fails Mistake.unpaired_value
}
