$ toom 2 2 --budget 0 --points 0,1,inf --buffers 4
Toom-Cook recipe for 2 x 2 pieces, at inf,0,1

Split into pieces of n words, where X = 2^(64n)
  a = a0 + a1*X
  b = b0 + b1*X

Evaluate a (1 addition, 0 shifts, 0 divisions)
  u0 = a0 + a1

Evaluate b (1 addition, 0 shifts, 0 divisions)
  v0 = b0 + b1

Multiply
  w0 = a1 * b1     # at inf
  w1 = a0 * b0     # at 0
  w2 = u0 * v0     # at 1

Untangle (2 additions, 0 shifts, 0 divisions)
  w2 = w2 - w0
  w2 = w2 - w1

Assemble
  a*b = w1 + w2*X + w0*X^2

Widths
  u0  n words + 1 bit
  v0  n words + 1 bit
  w0  2n words
  w1  2n words
  w2  2n words + 2 bits

Search
  Tried 0 moves on 1 set of points.
  The winner costs 12n to evaluate and untangle, with 0 temporaries.

Checks
  Verified for all operands: the answer is right, no division leaves a remainder, and every
  value fits its width.
  Ran on 16 pairs of operands of 32 x 32 words, and matched schoolbook multiplication.

Estimate
  Schoolbook costs 16n^2, and the recipe 12n^2 + 32n + 18.
  The recipe wins from n = 9, which is operands of 18 x 18 words.

    n      words  schoolbook  recipe  speedup
    2      4 x 4          64     130    0.49x
    4      8 x 8         256     338    0.76x
    8    16 x 16        1024    1042    0.98x
   16    32 x 32        4096    3602    1.14x
   32    64 x 64       16384   13330    1.23x
   64  128 x 128       65536   51218    1.28x
  128  256 x 256      262144  200722    1.31x
  256  512 x 512     1048576  794642    1.32x
