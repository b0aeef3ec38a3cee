$ toom 2 2 --budget 0 --points 0,2,inf --add-shifted 2
Toom-Cook recipe for 2 x 2 pieces, at inf,0,2

Split into pieces of n words, where X = 2^(64n)
  a = a0 + a1*X
  b = b0 + b1*X

Evaluate a (0 additions, 0 shifts, 0 divisions, 1 shifted addition)
  u0 = a0 + (a1 << 1)

Evaluate b (0 additions, 0 shifts, 0 divisions, 1 shifted addition)
  v0 = b0 + (b1 << 1)

Multiply
  w0 = a1 * b1     # at inf
  w1 = a0 * b0     # at 0
  w2 = u0 * v0     # at 2

Untangle (1 addition, 1 shift, 0 divisions, 1 shifted addition)
  w2 = w2 - (w0 << 2)
  w2 = w2 - w1
  w2 = w2 >> 1

Assemble
  a*b = w1 + w2*X + w0*X^2

Widths
  u0  n words + 2 bits
  v0  n words + 2 bits
  w0  2n words
  w1  2n words
  w2  2n words + 4 bits

Search
  Tried 0 moves on 1 set of points.
  The winner costs 16n to evaluate and untangle, with 0 temporaries.
  Without fused steps, the cheapest found costs 24n.

Checks
  Verified for all operands: the answer is right, no division leaves a remainder, and every
  value fits its width.
  Ran on 16 pairs of operands of 32 x 32 words, and matched schoolbook multiplication.

Estimate
  Schoolbook costs 16n^2, and the recipe 12n^2 + 36n + 20.
  The recipe wins from n = 10, which is operands of 20 x 20 words.

    n      words  schoolbook  recipe  speedup
    2      4 x 4          64     140    0.46x
    4      8 x 8         256     356    0.72x
    8    16 x 16        1024    1076    0.95x
   16    32 x 32        4096    3668    1.12x
   32    64 x 64       16384   13460    1.22x
   64  128 x 128       65536   51476    1.27x
  128  256 x 256      262144  201236    1.30x
  256  512 x 512     1048576  795668    1.32x
