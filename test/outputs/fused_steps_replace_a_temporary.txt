$ toom 2 2 --points 2/3,3/5,5/7 --buffers 0 --budget 0 --add-shifted 2
Toom-Cook recipe for 2 x 2 pieces, at 2/3,3/5,5/7

Split into pieces of n words, where X = 2^(64n)
  a = a0 + a1*X
  b = b0 + b1*X

Evaluate a (3 additions, 0 shifts, 0 divisions, 5 shifted additions)
  u0 = a1 + (a0 << 1)
  u0 = (u0 << 1) - a0
  u1 = a0 + a1
  u1 = a0 + (u1 << 2)
  u1 = u1 - a1
  u2 = a1 + (a0 << 1)
  u2 = (u2 << 2) - a0
  u2 = u2 + a1

Evaluate b (3 additions, 0 shifts, 0 divisions, 5 shifted additions)
  v0 = b1 + (b0 << 1)
  v0 = (v0 << 1) - b0
  v1 = b0 + b1
  v1 = b0 + (v1 << 2)
  v1 = v1 - b1
  v2 = b1 + (b0 << 1)
  v2 = (v2 << 2) - b0
  v2 = v2 + b1

Multiply
  w0 = u0 * v0     # at 2/3
  w1 = u1 * v1     # at 3/5
  w2 = u2 * v2     # at 5/7

Untangle (5 additions, 3 shifts, 1 division, 9 shifted additions)
  w1 = (w1 << 2) - w0
  w1 = w1 - (w0 << 3)
  w2 = w0 - (w2 << 2)
  w2 = w2 + (w0 << 5)
  w2 = w2 - (w0 << 3)
  w2 = (w2 << 2) - w2
  w2 = w1 - w2
  w2 = w2 + (w1 << 2)
  w0 = w0 - w2
  w2 = w2 >> 3
  w0 = w0 - w2
  w1 = w1 + w2
  w1 = w1 - (w2 << 4)
  w1 = w1 - (w2 << 2)
  w0 = w0 - w1
  w0 = w0 >> 2
  w1 = w1 / 3
  w1 = w1 >> 1

Assemble
  a*b = w2 + w1*X + w0*X^2

Widths
  u0  n words + 3 bits
  u1  n words + 4 bits
  u2  n words + 4 bits
  v0  n words + 3 bits
  v1  n words + 4 bits
  v2  n words + 4 bits
  w0  2n words + 5 bits
  w1  2n words + 8 bits
  w2  2n words + 10 bits + sign

Search
  Tried 0 moves on 1 set of points.
  The winner costs 116n to evaluate and untangle, with 0 temporaries.
  Without fused steps, no recipe was found.

Checks
  Verified for all operands: the answer is right, no division leaves a remainder, and every
  value fits its width.
  Ran on 16 pairs of operands of 32 x 32 words, and matched schoolbook multiplication.

Estimate
  Schoolbook costs 16n^2, and the recipe 12n^2 + 152n + 92.
  The recipe wins from n = 39, which is operands of 78 x 78 words.

    n      words  schoolbook  recipe  speedup
    2      4 x 4          64     444    0.14x
    4      8 x 8         256     892    0.29x
    8    16 x 16        1024    2076    0.49x
   16    32 x 32        4096    5596    0.73x
   32    64 x 64       16384   17244    0.95x
   64  128 x 128       65536   58972    1.11x
  128  256 x 256      262144  216156    1.21x
  256  512 x 512     1048576  825436    1.27x
