$ toom 2 2 --budget 0 --points 0,2,inf --add-shifted 4
Toom-Cook recipe for 2 x 2 pieces, at inf,0,2

Split into pieces of n words, where X = 2^(64n)
  a = a0 + a1*X
  b = b0 + b1*X

Evaluate a (1 addition, 1 shift, 0 divisions, 0 shifted additions)
  u0 = a1 << 1
  u0 = u0 + a0

Evaluate b (1 addition, 1 shift, 0 divisions, 0 shifted additions)
  v0 = b1 << 1
  v0 = v0 + b0

Multiply
  w0 = a1 * b1     # at inf
  w1 = a0 * b0     # at 0
  w2 = u0 * v0     # at 2

Untangle (1 addition, 1 shift, 0 divisions, 1 shifted addition)
  w2 = w2 - (w0 << 2)
  w2 = w2 - w1
  w2 = w2 >> 1

Assemble
  a*b = w1 + w2*X + w0*X^2

Widths
  u0  n words + 2 bits
  v0  n words + 2 bits
  w0  2n words
  w1  2n words
  w2  2n words + 4 bits

Search
  Tried 0 moves on 1 set of points.
  The winner costs 24n to evaluate and untangle, with 0 temporaries.
  Without fused steps, the cheapest found costs 24n.

Checks
  Verified for all operands: the answer is right, no division leaves a remainder, and every
  value fits its width.
  Ran on 16 pairs of operands of 32 x 32 words, and matched schoolbook multiplication.

Estimate
  Schoolbook costs 16n^2, and the recipe 12n^2 + 44n + 26.
  The recipe wins from n = 12, which is operands of 24 x 24 words.

    n      words  schoolbook  recipe  speedup
    2      4 x 4          64     162    0.40x
    4      8 x 8         256     394    0.65x
    8    16 x 16        1024    1146    0.89x
   16    32 x 32        4096    3802    1.08x
   32    64 x 64       16384   13722    1.19x
   64  128 x 128       65536   51994    1.26x
  128  256 x 256      262144  202266    1.30x
  256  512 x 512     1048576  797722    1.31x
