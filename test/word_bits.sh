#!/bin/sh
# The whole output of the built program, $PROGRAM, for small recipes with a word size given.
set -eu

"$PROGRAM" 2 2 --budget 0 --points 0,1,inf --word-bits 32 > out
diff - out <<'END'
Toom-Cook recipe for 2 x 2 pieces, at inf,0,1

Split into pieces of n words, where X = 2^(32n)
  a = a0 + a1*X
  b = b0 + b1*X

Evaluate a (1 addition, 0 shifts, 0 divisions)
  u0 = a0 + a1

Evaluate b (1 addition, 0 shifts, 0 divisions)
  v0 = b0 + b1

Multiply
  w0 = a1 * b1     # at inf
  w1 = a0 * b0     # at 0
  w2 = u0 * v0     # at 1

Untangle (2 additions, 0 shifts, 0 divisions)
  w2 = w2 - w0
  w2 = w2 - w1

Assemble
  a*b = w1 + w2*X + w0*X^2

Widths
  u0  n + 1 words
  v0  n + 1 words
  w0  2n words
  w1  2n words
  w2  2n + 1 words

Search
  Tried 0 moves on 1 set of points.
  The winner costs 12n to evaluate and untangle, with 0 temporaries.

Checks
  Verified for all operands: the answer is right, no division leaves a remainder, and every
  value fits its width.
  Ran on 16 pairs of operands of 32 x 32 words of 64 bits, and matched schoolbook multiplication.

Estimate
  Schoolbook costs 16n^2, and the recipe 12n^2 + 32n + 18.
  The recipe wins from n = 9, which is operands of 18 x 18 words.

    n      words  schoolbook  recipe  speedup
    2      4 x 4          64     130    0.49x
    4      8 x 8         256     338    0.76x
    8    16 x 16        1024    1042    0.98x
   16    32 x 32        4096    3602    1.14x
   32    64 x 64       16384   13330    1.23x
   64  128 x 128       65536   51218    1.28x
  128  256 x 256      262144  200722    1.31x
  256  512 x 512     1048576  794642    1.32x
END

"$PROGRAM" 2 2 --budget 0 --points 0,-1,inf --word-bits 8 > out
diff - out <<'END'
Toom-Cook recipe for 2 x 2 pieces, at inf,0,-1

Split into pieces of n words, where X = 2^(8n)
  a = a0 + a1*X
  b = b0 + b1*X

Evaluate a (1 addition, 0 shifts, 0 divisions)
  u0 = a0 - a1

Evaluate b (1 addition, 0 shifts, 0 divisions)
  v0 = b0 - b1

Multiply
  w0 = a1 * b1     # at inf
  w1 = a0 * b0     # at 0
  w2 = u0 * v0     # at -1

Untangle (2 additions, 0 shifts, 0 divisions)
  w2 = w2 - w0
  w2 = w1 - w2

Assemble
  a*b = w1 + w2*X + w0*X^2

Widths
  u0  n + 1 words, signed
  v0  n + 1 words, signed
  w0  2n words
  w1  2n words
  w2  2n + 1 words, signed

Search
  Tried 0 moves on 1 set of points.
  The winner costs 12n to evaluate and untangle, with 0 temporaries.

Checks
  Verified for all operands: the answer is right, no division leaves a remainder, and every
  value fits its width.
  Ran on 16 pairs of operands of 32 x 32 words of 64 bits, and matched schoolbook multiplication.

Estimate
  Schoolbook costs 16n^2, and the recipe 12n^2 + 32n + 18.
  The recipe wins from n = 9, which is operands of 18 x 18 words.

    n      words  schoolbook  recipe  speedup
    2      4 x 4          64     130    0.49x
    4      8 x 8         256     338    0.76x
    8    16 x 16        1024    1042    0.98x
   16    32 x 32        4096    3602    1.14x
   32    64 x 64       16384   13330    1.23x
   64  128 x 128       65536   51218    1.28x
  128  256 x 256      262144  200722    1.31x
  256  512 x 512     1048576  794642    1.32x
END

"$PROGRAM" 3 3 --budget 0 --points 0,1,-1,2,inf --words 5 --word-bits 30 > out
diff - out <<'END'
Toom-Cook recipe for 3 x 3 pieces, at inf,0,1,-1,2

Split into pieces of n words, where X = 2^(30n)
  a = a0 + a1*X + a2*X^2
  b = b0 + b1*X + b2*X^2

Evaluate a (5 additions, 2 shifts, 0 divisions)
  u0 = a0 + a2
  u1 = u0 + a1
  u0 = u0 - a1
  u2 = a2 << 1
  u2 = u2 + a1
  u2 = u2 << 1
  u2 = u2 + a0

Evaluate b (5 additions, 2 shifts, 0 divisions)
  v0 = b0 + b2
  v1 = v0 + b1
  v0 = v0 - b1
  v2 = b2 << 1
  v2 = v2 + b1
  v2 = v2 << 1
  v2 = v2 + b0

Multiply
  w0 = a2 * b2     # at inf
  w1 = a0 * b0     # at 0
  w2 = u1 * v1     # at 1
  w3 = u0 * v0     # at -1
  w4 = u2 * v2     # at 2

Untangle (11 additions, 3 shifts, 1 division)
  w2 = w2 - w0
  w3 = w3 - w0
  t0 = w0 << 4
  w4 = w4 - t0
  w2 = w2 - w1
  w3 = w1 - w3
  w4 = w4 - w1
  w3 = w2 - w3
  w4 = w4 >> 1
  w4 = w4 - w2
  w3 = w3 >> 1
  w4 = w4 - w3
  w4 = w4 / 3
  w2 = w2 - w4
  w2 = w2 - w3

Assemble
  a*b = w1 + w2*X + w3*X^2 + w4*X^3 + w0*X^4

Widths
  u0  n + 1 words, signed
  u1  n + 1 words
  u2  n + 1 words
  v0  n + 1 words, signed
  v1  n + 1 words
  v2  n + 1 words
  w0  2n words
  w1  2n words
  w2  2n + 1 words
  w3  2n + 1 words, signed
  w4  2n + 1 words
  t0  2n + 1 words

Search
  Tried 0 moves on 1 set of points.
  The winner costs 100n to evaluate and untangle, with 1 temporary.
  With 0 temporaries, the cheapest found costs 104n, at inf,0,1,-1,2.

Checks
  Verified for all operands: the answer is right, no division leaves a remainder, and every
  value fits its width.
  Ran on 16 pairs of operands of 15 x 15 words of 64 bits, and matched schoolbook multiplication.

Estimate
  Schoolbook costs 36n^2, and the recipe 20n^2 + 144n + 86.
  The recipe wins from n = 10, which is operands of 30 x 30 words.

    n      words  schoolbook   recipe  speedup
    2      6 x 6         144      454    0.32x
    4    12 x 12         576      982    0.59x
    8    24 x 24        2304     2518    0.92x
   16    48 x 48        9216     7510    1.23x
   32    96 x 96       36864    25174    1.46x
   64  192 x 192      147456    91222    1.62x
  128  384 x 384      589824   346198    1.70x
  256  768 x 768     2359296  1347670    1.75x
END

"$PROGRAM" 2 2 --budget 0 --points 0,2,inf --add-shifted 2 --word-bits 28 > out
diff - out <<'END'
Toom-Cook recipe for 2 x 2 pieces, at inf,0,2

Split into pieces of n words, where X = 2^(28n)
  a = a0 + a1*X
  b = b0 + b1*X

Evaluate a (0 additions, 0 shifts, 0 divisions, 1 shifted addition)
  u0 = a0 + (a1 << 1)

Evaluate b (0 additions, 0 shifts, 0 divisions, 1 shifted addition)
  v0 = b0 + (b1 << 1)

Multiply
  w0 = a1 * b1     # at inf
  w1 = a0 * b0     # at 0
  w2 = u0 * v0     # at 2

Untangle (1 addition, 1 shift, 0 divisions, 1 shifted addition)
  w2 = w2 - (w0 << 2)
  w2 = w2 - w1
  w2 = w2 >> 1

Assemble
  a*b = w1 + w2*X + w0*X^2

Widths
  u0  n + 1 words
  v0  n + 1 words
  w0  2n words
  w1  2n words
  w2  2n + 1 words

Search
  Tried 0 moves on 1 set of points.
  The winner costs 16n to evaluate and untangle, with 0 temporaries.
  Without fused steps, the cheapest found costs 24n.

Checks
  Verified for all operands: the answer is right, no division leaves a remainder, and every
  value fits its width.
  Ran on 16 pairs of operands of 32 x 32 words of 64 bits, and matched schoolbook multiplication.

Estimate
  Schoolbook costs 16n^2, and the recipe 12n^2 + 36n + 20.
  The recipe wins from n = 10, which is operands of 20 x 20 words.

    n      words  schoolbook  recipe  speedup
    2      4 x 4          64     140    0.46x
    4      8 x 8         256     356    0.72x
    8    16 x 16        1024    1076    0.95x
   16    32 x 32        4096    3668    1.12x
   32    64 x 64       16384   13460    1.22x
   64  128 x 128       65536   51476    1.27x
  128  256 x 256      262144  201236    1.30x
  256  512 x 512     1048576  795668    1.32x
END

"$PROGRAM" 3 3 --word-bits 64 > out
diff - out <<'END'
Toom-Cook recipe for 3 x 3 pieces, at inf,0,1,-1,2

Split into pieces of n words, where X = 2^(64n)
  a = a0 + a1*X + a2*X^2
  b = b0 + b1*X + b2*X^2

Evaluate a (5 additions, 2 shifts, 0 divisions)
  u0 = a0 + a2
  u1 = u0 + a1
  u0 = u0 - a1
  u2 = a2 << 1
  u2 = u2 + a1
  u2 = u2 << 1
  u2 = u2 + a0

Evaluate b (5 additions, 2 shifts, 0 divisions)
  v0 = b0 + b2
  v1 = v0 + b1
  v0 = v0 - b1
  v2 = b2 << 1
  v2 = v2 + b1
  v2 = v2 << 1
  v2 = v2 + b0

Multiply
  w0 = a2 * b2     # at inf
  w1 = a0 * b0     # at 0
  w2 = u1 * v1     # at 1
  w3 = u0 * v0     # at -1
  w4 = u2 * v2     # at 2

Untangle (8 additions, 3 shifts, 1 division)
  w4 = w4 - w3
  w3 = w2 - w3
  w2 = w2 - w1
  w4 = w4 / 3
  w4 = w4 - w2
  t0 = w0 << 2
  w4 = w4 - t0
  w3 = w3 >> 1
  w2 = w2 - w3
  w4 = w4 >> 1
  w3 = w3 - w4
  w2 = w2 - w0

Assemble
  a*b = w1 + w3*X + w2*X^2 + w4*X^3 + w0*X^4

Widths
  u0  n + 1 words, signed
  u1  n + 1 words
  u2  n + 1 words
  v0  n + 1 words, signed
  v1  n + 1 words
  v2  n + 1 words
  w0  2n words
  w1  2n words
  w2  2n + 1 words
  w3  2n + 1 words, signed
  w4  2n + 1 words
  t0  2n + 1 words

Search
  Tried 15,859,458 moves on 126 sets of points.
  The winner costs 88n to evaluate and untangle, with 1 temporary.
  With 0 temporaries, the cheapest found costs 92n, at inf,0,1,-1,2.

Checks
  Verified for all operands: the answer is right, no division leaves a remainder, and every
  value fits its width.
  Ran on 16 pairs of operands of 48 x 48 words of 64 bits, and matched schoolbook multiplication.

Estimate
  Schoolbook costs 36n^2, and the recipe 20n^2 + 132n + 80.
  The recipe wins from n = 9, which is operands of 27 x 27 words.

    n      words  schoolbook   recipe  speedup
    2      6 x 6         144      424    0.34x
    4    12 x 12         576      928    0.62x
    8    24 x 24        2304     2416    0.95x
   16    48 x 48        9216     7312    1.26x
   32    96 x 96       36864    24784    1.49x
   64  192 x 192      147456    90448    1.63x
  128  384 x 384      589824   344656    1.71x
  256  768 x 768     2359296  1344592    1.75x
END

"$PROGRAM" 4 4 --word-bits 60 --add-shifted 2 --add-multiple 4 --time > out
grep -q measured out
