$ toom 4 4 --word-bits 8 --points 0,1,-1,2,-2,1/2,inf --add-shifted 5 --add-multiple 5 --buffers 2 --budget 100000
Toom-Cook recipe for 4 x 4 pieces, at inf,0,1,-1,2,-2,1/2

Split into pieces of n words, where X = 2^(8n)
  a = a0 + a1*X + a2*X^2 + a3*X^3
  b = b0 + b1*X + b2*X^2 + b3*X^3

Evaluate a (11 additions, 6 shifts, 0 divisions, 0 shifted additions, 0 multiplied additions)
  u0 = a0 + a2
  u1 = a1 + a3
  u2 = u0 + u1
  u1 = u0 - u1
  u0 = a2 << 2
  u0 = u0 + a0
  u3 = a3 << 2
  u3 = u3 + a1
  u3 = u3 << 1
  u4 = u0 + u3
  u3 = u0 - u3
  u0 = a0 << 1
  u0 = u0 + a1
  u0 = u0 << 1
  u0 = u0 + a2
  u0 = u0 << 1
  u0 = u0 + a3

Evaluate b (11 additions, 6 shifts, 0 divisions, 0 shifted additions, 0 multiplied additions)
  v0 = b0 + b2
  v1 = b1 + b3
  v2 = v0 + v1
  v1 = v0 - v1
  v0 = b2 << 2
  v0 = v0 + b0
  v3 = b3 << 2
  v3 = v3 + b1
  v3 = v3 << 1
  v4 = v0 + v3
  v3 = v0 - v3
  v0 = b0 << 1
  v0 = v0 + b1
  v0 = v0 << 1
  v0 = v0 + b2
  v0 = v0 << 1
  v0 = v0 + b3

Multiply
  w0 = a3 * b3     # at inf
  w1 = a0 * b0     # at 0
  w2 = u2 * v2     # at 1
  w3 = u1 * v1     # at -1
  w4 = u4 * v4     # at 2
  w5 = u3 * v3     # at -2
  w6 = u0 * v0     # at 1/2

Untangle (19 additions, 11 shifts, 3 divisions, 0 shifted additions, 1 multiplied addition)
  w2 = w2 - w3
  w4 = w4 - w5
  w4 = w4 >> 1
  w5 = w5 + w4
  w5 = w5 - w1
  w3 = w3 - w0
  w3 = w1 - w3
  w2 = w2 >> 1
  w3 = w2 - w3
  w6 = w6 - w0
  w5 = w5 >> 2
  w5 = w5 - w3
  t0 = w0 << 4
  w5 = w5 - t0
  t0 = w1 << 6
  w6 = w6 - t0
  w5 = w5 / 3
  w3 = w3 - w5
  t0 = w5 << 2
  w6 = w6 - t0
  t0 = w3 << 4
  w6 = w6 - t0
  w4 = w4 >> 1
  w4 = w4 - w2
  t0 = w2 << 5
  w6 = t0 - w6
  w6 = w6 >> 1
  t0 = w4 << 2
  w6 = t0 - w6
  w6 = w6 / 45
  w2 = w2 - w6
  w4 = w4 / 3
  w4 = w4 - (w6 * 5)
  w2 = w2 - w4

Assemble
  a*b = w1 + w2*X + w3*X^2 + w4*X^3 + w5*X^4 + w6*X^5 + w0*X^6

Widths
  u0  n + 1 words
  u1  n + 1 words, signed
  u2  n + 1 words
  u3  n + 1 words, signed
  u4  n + 1 words
  v0  n + 1 words
  v1  n + 1 words, signed
  v2  n + 1 words
  v3  n + 1 words, signed
  v4  n + 1 words
  w0  2n words
  w1  2n words
  w2  2n + 1 words
  w3  2n + 1 words, signed
  w4  2n + 1 words
  w5  2n + 1 words, signed
  w6  2n + 1 words
  t0  2n + 1 words

Search
  Tried 57,514 moves on 1 set of points.
  The winner costs 246n to evaluate and untangle, with 1 temporary.
  With 0 temporaries, the cheapest found costs 258n, at inf,0,1,-1,2,-2,1/2.
  Without fused steps, the cheapest found costs 248n.

Checks
  Verified for all operands: the answer is right, no division leaves a remainder, and every
  value fits its width.
  Ran on 16 pairs of operands of 64 x 64 words of 64 bits, and matched schoolbook multiplication.

Estimate
  Schoolbook costs 64n^2, and the recipe 28n^2 + 314n + 191.
  The recipe wins from n = 10, which is operands of 40 x 40 words.

    n        words  schoolbook   recipe  speedup
    2        8 x 8         256      931    0.27x
    4      16 x 16        1024     1895    0.54x
    8      32 x 32        4096     4495    0.91x
   16      64 x 64       16384    12383    1.32x
   32    128 x 128       65536    38911    1.68x
   64    256 x 256      262144   134975    1.94x
  128    512 x 512     1048576   499135    2.10x
  256  1024 x 1024     4194304  1915583    2.19x
