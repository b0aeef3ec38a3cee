import ./costs { Costs }
import ./recipe { verify }
import ./samples { fused_costs, fused_karatsuba, karatsuba, points_of, toom_3, typical_costs }

test "Karatsuba's recipe in full" {
  design = Design(points_of("0,-1,inf"), verify(karatsuba()), typical_costs, 64)

  expect recipe_text(design) == """
    Split into pieces of n words, where X = 2^(64n)
      a = a0 + a1*X
      b = b0 + b1*X

    Evaluate a (1 addition, 0 shifts, 0 divisions)
      u0 = a0 - a1

    Evaluate b (1 addition, 0 shifts, 0 divisions)
      v0 = b0 - b1

    Multiply
      w0 = a0 * b0     # at 0
      w1 = u0 * v0     # at -1
      w2 = a1 * b1     # at inf

    Untangle (2 additions, 0 shifts, 0 divisions)
      w1 = w0 - w1
      w1 = w1 + w2

    Assemble
      a*b = w0 + w1*X + w2*X^2

    Widths
      u0  n words + sign
      v0  n words + sign
      w0  2n words
      w1  2n words + 1 bit + sign
      w2  2n words

    """
}

test "shifts, divisions and temporaries" {
  design = Design(points_of("0,1,-1,2,inf"), verify(toom_3()), typical_costs, 64)

  line = each(
    "Untangle (8 additions, 3 shifts, 1 division)",
    "  w3 = w3 / 3",
    "  w2 = w2 >> 1",
    "  t0 = w4 << 1",
    "  a*b = w0 + w2*X + w1*X^2 + w3*X^3 + w4*X^4",
    "  t0  2n words + 1 bit + sign",
  )
  expect recipe_text(design).lines().has(line)
}

test "each form of fused step, counted only under its own kind" {
  design = Design(points_of("0,-3,inf"), verify(fused_karatsuba()), fused_costs, 64)

  line = each(
    "Evaluate a (1 addition, 0 shifts, 0 divisions, 1 shifted addition, 0 multiplied additions)",
    "  u0 = a0 - (a1 << 2)",
    "  v0 = b0 + (b1 << 1)",
    "  v0 = v0 - (b1 * 5)",
    "Untangle (1 addition, 0 shifts, 1 division, 1 shifted addition, 1 multiplied addition)",
    "  w1 = (w2 << 1) - w1",
    "  w1 = w1 + (w2 * 7)",
  )
  expect recipe_text(design).lines().has(line)
}

test "a heading counts just the fused kinds that are on offer, even at 0" {
  (offered, ending) = each(
    (Fusions { add_shifted: 0 }, "0 shifted additions"),
    (Fusions { add_multiple: 0 }, "0 multiplied additions"),
  )
  design =
    Design(points_of("0,-1,inf"), verify(karatsuba()), Costs { ..typical_costs, offered }, 64)
  expect recipe_text(design).lines().has("Untangle (2 additions, 0 shifts, 0 divisions, {ending})")
}
