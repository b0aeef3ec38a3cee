$ toom 3 3 --budget 0 --points 0,1,-1,2,inf --words 5 --word-bits 30
Toom-Cook recipe for 3 x 3 pieces, at inf,0,1,-1,2

Split into pieces of n words, where X = 2^(30n)
  a = a0 + a1*X + a2*X^2
  b = b0 + b1*X + b2*X^2

Evaluate a (5 additions, 2 shifts, 0 divisions)
  u0 = a0 + a2
  u1 = u0 + a1
  u0 = u0 - a1
  u2 = a2 << 1
  u2 = u2 + a1
  u2 = u2 << 1
  u2 = u2 + a0

Evaluate b (5 additions, 2 shifts, 0 divisions)
  v0 = b0 + b2
  v1 = v0 + b1
  v0 = v0 - b1
  v2 = b2 << 1
  v2 = v2 + b1
  v2 = v2 << 1
  v2 = v2 + b0

Multiply
  w0 = a2 * b2     # at inf
  w1 = a0 * b0     # at 0
  w2 = u1 * v1     # at 1
  w3 = u0 * v0     # at -1
  w4 = u2 * v2     # at 2

Untangle (11 additions, 3 shifts, 1 division)
  w2 = w2 - w0
  w3 = w3 - w0
  t0 = w0 << 4
  w4 = w4 - t0
  w2 = w2 - w1
  w3 = w1 - w3
  w4 = w4 - w1
  w3 = w2 - w3
  w4 = w4 >> 1
  w4 = w4 - w2
  w3 = w3 >> 1
  w4 = w4 - w3
  w4 = w4 / 3
  w2 = w2 - w4
  w2 = w2 - w3

Assemble
  a*b = w1 + w2*X + w3*X^2 + w4*X^3 + w0*X^4

Widths
  u0  n + 1 words, signed
  u1  n + 1 words
  u2  n + 1 words
  v0  n + 1 words, signed
  v1  n + 1 words
  v2  n + 1 words
  w0  2n words
  w1  2n words
  w2  2n + 1 words
  w3  2n + 1 words, signed
  w4  2n + 1 words
  t0  2n + 1 words

Search
  Tried 0 moves on 1 set of points.
  The winner costs 100n to evaluate and untangle, with 1 temporary.
  With 0 temporaries, the cheapest found costs 104n, at inf,0,1,-1,2.

Checks
  Verified for all operands: the answer is right, no division leaves a remainder, and every
  value fits its width.
  Ran on 16 pairs of operands of 15 x 15 words of 64 bits, and matched schoolbook multiplication.

Estimate
  Schoolbook costs 36n^2, and the recipe 20n^2 + 144n + 86.
  The recipe wins from n = 10, which is operands of 30 x 30 words.

    n      words  schoolbook   recipe  speedup
    2      6 x 6         144      454    0.32x
    4    12 x 12         576      982    0.59x
    8    24 x 24        2304     2518    0.92x
   16    48 x 48        9216     7510    1.23x
   32    96 x 96       36864    25174    1.46x
   64  192 x 192      147456    91222    1.62x
  128  384 x 384      589824   346198    1.70x
  256  768 x 768     2359296  1347670    1.75x
