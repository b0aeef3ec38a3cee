$ toom 3 2 --points 0,1,1/2,inf --budget 0 --add 1 --shift 3 --divide 9 --multiply 5
Toom-Cook recipe for 3 x 2 pieces, at inf,0,1,1/2

Split into pieces of n words, where X = 2^(64n)
  a = a0 + a1*X + a2*X^2
  b = b0 + b1*X

Evaluate a (6 additions, 0 shifts, 0 divisions)
  u0 = a0 + a1
  u0 = u0 + a2
  u1 = a0 + a0
  u1 = u1 + a1
  u1 = u1 + u1
  u1 = u1 + a2

Evaluate b (3 additions, 0 shifts, 0 divisions)
  v0 = b0 + b1
  v1 = b0 + b0
  v1 = v1 + b1

Multiply
  w0 = a2 * b1     # at inf
  w1 = a0 * b0     # at 0
  w2 = u0 * v0     # at 1
  w3 = u1 * v1     # at 1/2

Untangle (6 additions, 3 shifts, 0 divisions)
  w2 = w2 - w0
  w3 = w3 - w0
  w2 = w2 - w1
  t0 = w1 << 3
  w3 = w3 - t0
  t0 = w2 << 2
  w3 = t0 - w3
  w3 = w3 >> 1
  w2 = w2 - w3

Assemble
  a*b = w1 + w2*X + w3*X^2 + w0*X^3

Widths
  u0  n words + 2 bits
  u1  n words + 3 bits
  v0  n words + 1 bit
  v1  n words + 2 bits
  w0  2n words
  w1  2n words
  w2  2n words + 3 bits
  w3  2n words + 5 bits
  t0  2n words + 4 bits

Search
  Tried 0 moves on 1 set of points.
  The winner costs 39n to evaluate and untangle, with 1 temporary.
  With 0 temporaries, the cheapest found costs 45n, at inf,0,1,1/2.

Checks
  Verified for all operands: the answer is right, no division leaves a remainder, and every
  value fits its width.
  Ran on 16 pairs of operands of 48 x 32 words, and matched schoolbook multiplication.

Estimate
  Schoolbook costs 30n^2, and the recipe 20n^2 + 67n + 38.
  The recipe wins from n = 8, which is operands of 24 x 16 words.

    n      words  schoolbook   recipe  speedup
    2      6 x 4         120      252    0.48x
    4     12 x 8         480      626    0.77x
    8    24 x 16        1920     1854    1.04x
   16    48 x 32        7680     6230    1.23x
   32    96 x 64       30720    22662    1.36x
   64  192 x 128      122880    86246    1.42x
  128  384 x 256      491520   336294    1.46x
  256  768 x 512     1966080  1327910    1.48x
