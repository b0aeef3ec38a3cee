$ toom 2 2 --points 0,16,5,inf --budget 0 --word-bits 8
Toom-Cook recipe for 2 x 2 pieces, at inf,0,5

Split into pieces of n words, where X = 2^(8n)
  a = a0 + a1*X
  b = b0 + b1*X

Evaluate a (2 additions, 1 shift, 0 divisions)
  u0 = a1 << 2
  u0 = u0 + a0
  u0 = u0 + a1

Evaluate b (2 additions, 1 shift, 0 divisions)
  v0 = b1 << 2
  v0 = v0 + b0
  v0 = v0 + b1

Multiply
  w0 = a1 * b1     # at inf
  w1 = a0 * b0     # at 0
  w2 = u0 * v0     # at 5

Untangle (4 additions, 2 shifts, 1 division)
  w2 = w2 - w0
  t0 = w0 << 5
  w2 = w2 - t0
  t0 = w0 << 3
  w2 = w2 + t0
  w2 = w2 - w1
  w2 = w2 / 5

Assemble
  a*b = w1 + w2*X + w0*X^2

Widths
  u0  n + 1 words
  v0  n + 1 words
  w0  2n words
  w1  2n words
  w2  2n + 1 words, signed
  t0  2n + 1 words

Search
  Tried 0 moves on 1 set of points.
  The winner costs 52n to evaluate and untangle, with 1 temporary.
  With 0 temporaries, the cheapest found costs 56n, at inf,0,5.

Checks
  Verified for all operands: the answer is right, no division leaves a remainder, and every
  value fits its width.
  Ran on 16 pairs of operands of 32 x 32 words of 64 bits, and matched schoolbook multiplication.

Estimate
  Schoolbook costs 16n^2, and the recipe 12n^2 + 72n + 42.
  The recipe wins from n = 19, which is operands of 38 x 38 words.

    n      words  schoolbook  recipe  speedup
    2      4 x 4          64     234    0.27x
    4      8 x 8         256     522    0.49x
    8    16 x 16        1024    1386    0.74x
   16    32 x 32        4096    4266    0.96x
   32    64 x 64       16384   14634    1.12x
   64  128 x 128       65536   53802    1.22x
  128  256 x 256      262144  205866    1.27x
  256  512 x 512     1048576  804906    1.30x
