#!/bin/sh
# The whole output of the built program, $PROGRAM, for small recipes with fused steps on offer.
set -eu

# A shifted addition saves steps and the temporary.
"$PROGRAM" 2 2 --budget 0 --points 0,2,inf --add-shifted 2 > out
diff - out <<'END'
Toom-Cook recipe for 2 x 2 pieces, at inf,0,2

Split into pieces of n words, where X = 2^(64n)
  a = a0 + a1*X
  b = b0 + b1*X

Evaluate a (0 additions, 0 shifts, 0 divisions, 1 shifted addition)
  u0 = a0 + (a1 << 1)

Evaluate b (0 additions, 0 shifts, 0 divisions, 1 shifted addition)
  v0 = b0 + (b1 << 1)

Multiply
  w0 = a1 * b1     # at inf
  w1 = a0 * b0     # at 0
  w2 = u0 * v0     # at 2

Untangle (1 addition, 1 shift, 0 divisions, 1 shifted addition)
  w2 = w2 - (w0 << 2)
  w2 = w2 - w1
  w2 = w2 >> 1

Assemble
  a*b = w1 + w2*X + w0*X^2

Widths
  u0  n words + 2 bits
  v0  n words + 2 bits
  w0  2n words
  w1  2n words
  w2  2n words + 4 bits

Search
  Tried 0 moves on 1 set of points.
  The winner costs 16n to evaluate and untangle, with 0 temporaries.
  Without fused steps, the cheapest found costs 24n.

Checks
  Verified for all operands: the answer is right, no division leaves a remainder, and every
  value fits its width.
  Ran on 16 pairs of operands of 32 x 32 words, and matched schoolbook multiplication.

Estimate
  Schoolbook costs 16n^2, and the recipe 12n^2 + 36n + 20.
  The recipe wins from n = 10, which is operands of 20 x 20 words.

    n      words  schoolbook  recipe  speedup
    2      4 x 4          64     140    0.46x
    4      8 x 8         256     356    0.72x
    8    16 x 16        1024    1076    0.95x
   16    32 x 32        4096    3668    1.12x
   32    64 x 64       16384   13460    1.22x
   64  128 x 128       65536   51476    1.27x
  128  256 x 256      262144  201236    1.30x
  256  512 x 512     1048576  795668    1.32x
END

# A multiplied addition pays in untangling, but not in evaluating.
"$PROGRAM" 2 2 --budget 0 --points 0,3,inf --add-multiple 5 > out
diff - out <<'END'
Toom-Cook recipe for 2 x 2 pieces, at inf,0,3

Split into pieces of n words, where X = 2^(64n)
  a = a0 + a1*X
  b = b0 + b1*X

Evaluate a (2 additions, 1 shift, 0 divisions, 0 multiplied additions)
  u0 = a1 << 2
  u0 = u0 + a0
  u0 = u0 - a1

Evaluate b (2 additions, 1 shift, 0 divisions, 0 multiplied additions)
  v0 = b1 << 2
  v0 = v0 + b0
  v0 = v0 - b1

Multiply
  w0 = a1 * b1     # at inf
  w1 = a0 * b0     # at 0
  w2 = u0 * v0     # at 3

Untangle (1 addition, 0 shifts, 1 division, 1 multiplied addition)
  w2 = w2 - (w0 * 9)
  w2 = w2 - w1
  w2 = w2 / 3

Assemble
  a*b = w1 + w2*X + w0*X^2

Widths
  u0  n words + 3 bits
  v0  n words + 3 bits
  w0  2n words
  w1  2n words
  w2  2n words + 4 bits

Search
  Tried 0 moves on 1 set of points.
  The winner costs 42n to evaluate and untangle, with 0 temporaries.
  Without fused steps, the cheapest found costs 44n.

Checks
  Verified for all operands: the answer is right, no division leaves a remainder, and every
  value fits its width.
  Ran on 16 pairs of operands of 32 x 32 words, and matched schoolbook multiplication.

Estimate
  Schoolbook costs 16n^2, and the recipe 12n^2 + 62n + 37.
  The recipe wins from n = 17, which is operands of 34 x 34 words.

    n      words  schoolbook  recipe  speedup
    2      4 x 4          64     209    0.31x
    4      8 x 8         256     477    0.54x
    8    16 x 16        1024    1301    0.79x
   16    32 x 32        4096    4101    1.00x
   32    64 x 64       16384   14309    1.15x
   64  128 x 128       65536   53157    1.23x
  128  256 x 256      262144  204581    1.28x
  256  512 x 512     1048576  802341    1.31x
END

# Fused steps that never pay.
"$PROGRAM" 2 2 --budget 0 --points 0,2,inf --add-multiple 1000 --add-shifted 1000 > out
diff - out <<'END'
Toom-Cook recipe for 2 x 2 pieces, at inf,0,2

Split into pieces of n words, where X = 2^(64n)
  a = a0 + a1*X
  b = b0 + b1*X

Evaluate a (1 addition, 1 shift, 0 divisions, 0 shifted additions, 0 multiplied additions)
  u0 = a1 << 1
  u0 = u0 + a0

Evaluate b (1 addition, 1 shift, 0 divisions, 0 shifted additions, 0 multiplied additions)
  v0 = b1 << 1
  v0 = v0 + b0

Multiply
  w0 = a1 * b1     # at inf
  w1 = a0 * b0     # at 0
  w2 = u0 * v0     # at 2

Untangle (2 additions, 2 shifts, 0 divisions, 0 shifted additions, 0 multiplied additions)
  t0 = w0 << 2
  w2 = w2 - t0
  w2 = w2 - w1
  w2 = w2 >> 1

Assemble
  a*b = w1 + w2*X + w0*X^2

Widths
  u0  n words + 2 bits
  v0  n words + 2 bits
  w0  2n words
  w1  2n words
  w2  2n words + 4 bits
  t0  2n words + 2 bits

Search
  Tried 0 moves on 1 set of points.
  The winner costs 24n to evaluate and untangle, with 1 temporary.
  With 0 temporaries, the cheapest found costs 28n, at inf,0,2.
  Without fused steps, the cheapest found costs 24n.

Checks
  Verified for all operands: the answer is right, no division leaves a remainder, and every
  value fits its width.
  Ran on 16 pairs of operands of 32 x 32 words, and matched schoolbook multiplication.

Estimate
  Schoolbook costs 16n^2, and the recipe 12n^2 + 44n + 26.
  The recipe wins from n = 12, which is operands of 24 x 24 words.

    n      words  schoolbook  recipe  speedup
    2      4 x 4          64     162    0.40x
    4      8 x 8         256     394    0.65x
    8    16 x 16        1024    1146    0.89x
   16    32 x 32        4096    3802    1.08x
   32    64 x 64       16384   13722    1.19x
   64  128 x 128       65536   51994    1.26x
  128  256 x 256      262144  202266    1.30x
  256  512 x 512     1048576  797722    1.31x
END

# With none on offer, they aren't mentioned.
"$PROGRAM" 2 2 --budget 0 --points 0,3,inf > out
diff - out <<'END'
Toom-Cook recipe for 2 x 2 pieces, at inf,0,3

Split into pieces of n words, where X = 2^(64n)
  a = a0 + a1*X
  b = b0 + b1*X

Evaluate a (2 additions, 1 shift, 0 divisions)
  u0 = a1 << 2
  u0 = u0 + a0
  u0 = u0 - a1

Evaluate b (2 additions, 1 shift, 0 divisions)
  v0 = b1 << 2
  v0 = v0 + b0
  v0 = v0 - b1

Multiply
  w0 = a1 * b1     # at inf
  w1 = a0 * b0     # at 0
  w2 = u0 * v0     # at 3

Untangle (3 additions, 1 shift, 1 division)
  w2 = w2 - w0
  t0 = w0 << 3
  w2 = w2 - t0
  w2 = w2 - w1
  w2 = w2 / 3

Assemble
  a*b = w1 + w2*X + w0*X^2

Widths
  u0  n words + 3 bits
  v0  n words + 3 bits
  w0  2n words
  w1  2n words
  w2  2n words + 4 bits
  t0  2n words + 3 bits

Search
  Tried 0 moves on 1 set of points.
  The winner costs 44n to evaluate and untangle, with 1 temporary.
  With 0 temporaries, the cheapest found costs 48n, at inf,0,3.

Checks
  Verified for all operands: the answer is right, no division leaves a remainder, and every
  value fits its width.
  Ran on 16 pairs of operands of 32 x 32 words, and matched schoolbook multiplication.

Estimate
  Schoolbook costs 16n^2, and the recipe 12n^2 + 64n + 38.
  The recipe wins from n = 17, which is operands of 34 x 34 words.

    n      words  schoolbook  recipe  speedup
    2      4 x 4          64     214    0.30x
    4      8 x 8         256     486    0.53x
    8    16 x 16        1024    1318    0.78x
   16    32 x 32        4096    4134    0.99x
   32    64 x 64       16384   14374    1.14x
   64  128 x 128       65536   53286    1.23x
  128  256 x 256      262144  204838    1.28x
  256  512 x 512     1048576  802854    1.31x
END

# A shifted addition that's dearer than its plain steps stays if no temporary is allowed.
"$PROGRAM" 2 2 --budget 0 --points 0,2,inf --add-shifted 5 --buffers 0 > out
diff - out <<'END'
Toom-Cook recipe for 2 x 2 pieces, at inf,0,2

Split into pieces of n words, where X = 2^(64n)
  a = a0 + a1*X
  b = b0 + b1*X

Evaluate a (1 addition, 1 shift, 0 divisions, 0 shifted additions)
  u0 = a1 << 1
  u0 = u0 + a0

Evaluate b (1 addition, 1 shift, 0 divisions, 0 shifted additions)
  v0 = b1 << 1
  v0 = v0 + b0

Multiply
  w0 = a1 * b1     # at inf
  w1 = a0 * b0     # at 0
  w2 = u0 * v0     # at 2

Untangle (1 addition, 1 shift, 0 divisions, 1 shifted addition)
  w2 = w2 - (w0 << 2)
  w2 = w2 - w1
  w2 = w2 >> 1

Assemble
  a*b = w1 + w2*X + w0*X^2

Widths
  u0  n words + 2 bits
  v0  n words + 2 bits
  w0  2n words
  w1  2n words
  w2  2n words + 4 bits

Search
  Tried 0 moves on 1 set of points.
  The winner costs 26n to evaluate and untangle, with 0 temporaries.
  Without fused steps, the cheapest found costs 28n.

Checks
  Verified for all operands: the answer is right, no division leaves a remainder, and every
  value fits its width.
  Ran on 16 pairs of operands of 32 x 32 words, and matched schoolbook multiplication.

Estimate
  Schoolbook costs 16n^2, and the recipe 12n^2 + 46n + 27.
  The recipe wins from n = 13, which is operands of 26 x 26 words.

    n      words  schoolbook  recipe  speedup
    2      4 x 4          64     167    0.38x
    4      8 x 8         256     403    0.64x
    8    16 x 16        1024    1163    0.88x
   16    32 x 32        4096    3835    1.07x
   32    64 x 64       16384   13787    1.19x
   64  128 x 128       65536   52123    1.26x
  128  256 x 256      262144  202523    1.29x
  256  512 x 512     1048576  798235    1.31x
END
