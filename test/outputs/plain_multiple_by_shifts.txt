$ toom 2 2 --budget 0 --points 0,3,inf
Toom-Cook recipe for 2 x 2 pieces, at inf,0,3

Split into pieces of n words, where X = 2^(64n)
  a = a0 + a1*X
  b = b0 + b1*X

Evaluate a (2 additions, 1 shift, 0 divisions)
  u0 = a1 << 2
  u0 = u0 + a0
  u0 = u0 - a1

Evaluate b (2 additions, 1 shift, 0 divisions)
  v0 = b1 << 2
  v0 = v0 + b0
  v0 = v0 - b1

Multiply
  w0 = a1 * b1     # at inf
  w1 = a0 * b0     # at 0
  w2 = u0 * v0     # at 3

Untangle (3 additions, 1 shift, 1 division)
  w2 = w2 - w0
  t0 = w0 << 3
  w2 = w2 - t0
  w2 = w2 - w1
  w2 = w2 / 3

Assemble
  a*b = w1 + w2*X + w0*X^2

Widths
  u0  n words + 3 bits
  v0  n words + 3 bits
  w0  2n words
  w1  2n words
  w2  2n words + 4 bits
  t0  2n words + 3 bits

Search
  Tried 0 moves on 1 set of points.
  The winner costs 44n to evaluate and untangle, with 1 temporary.
  With 0 temporaries, the cheapest found costs 48n, at inf,0,3.

Checks
  Verified for all operands: the answer is right, no division leaves a remainder, and every
  value fits its width.
  Ran on 16 pairs of operands of 32 x 32 words, and matched schoolbook multiplication.

Estimate
  Schoolbook costs 16n^2, and the recipe 12n^2 + 64n + 38.
  The recipe wins from n = 17, which is operands of 34 x 34 words.

    n      words  schoolbook  recipe  speedup
    2      4 x 4          64     214    0.30x
    4      8 x 8         256     486    0.53x
    8    16 x 16        1024    1318    0.78x
   16    32 x 32        4096    4134    0.99x
   32    64 x 64       16384   14374    1.14x
   64  128 x 128       65536   53286    1.23x
  128  256 x 256      262144  204838    1.28x
  256  512 x 512     1048576  802854    1.31x
