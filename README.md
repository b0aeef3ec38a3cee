# toom

Designs Toom-Cook multiplication recipes for long-integer libraries. Give it the number of pieces in
each operand, and if you like, candidate points and what your word operations cost. It searches for
a cheap sequence of additions, shifts and exact divisions that untangles the products. Then it
verifies the recipe, runs it on word arrays, and prints it with each buffer's width and the size
from which it should beat schoolbook multiplication.

## Running it
`stet build` writes the program to tmp/main.

    tmp/main 3 3
    tmp/main 4 3 --points 0,1,-1,2,-2,1/2,inf --buffers 0
    tmp/main 4 4 --add 10 --shift 15 --divide 60 --multiply 17 --time

The first prints these lines, among others. Each piece has n words, and X is 2^(64n).

    Untangle (8 additions, 3 shifts, 1 division)
      w4 = w4 - w3
      w3 = w2 - w3
      w2 = w2 - w1
      w4 = w4 / 3
      w4 = w4 - w2
      t0 = w0 << 2
      w4 = w4 - t0
      w3 = w3 >> 1
      w2 = w2 - w3
      w4 = w4 >> 1
      w3 = w3 - w4
      w2 = w2 - w0

    Assemble
      a*b = w1 + w3*X + w2*X^2 + w4*X^3 + w0*X^4

      w3  2n words + 3 bits + sign

      The winner costs 88n to evaluate and untangle, with 1 temporary.
      With 0 temporaries, the cheapest found costs 92n, at inf,0,1,-1,2.

      The recipe wins from n = 9, which is operands of 27 x 27 words.

| Option | Meaning | Default |
|-|-|-|
| `--points` | Candidate points: whole numbers, fractions and `inf`. It picks LEFT + RIGHT - 1 of them | 0, inf, ±1, ±2, ±1/2 and so on, with four to spare. For 17 and 18 products, also ±8 and ±1/8 |
| `--word-bits` | The bits in each of your words, from 8 to 64. Widths are then given in whole words | 64, with widths in bits |
| `--add`, `--shift`, `--divide` | The cost for each word, as whole numbers in any one unit | 2, 2, 8 |
| `--multiply` | The cost of one word product in schoolbook multiplication, with its addition | 4 |
| `--add-shifted` | Offers `x = y + (z << k)`, `x = y - (z << k)` and `x = (z << k) - y`, at this cost for each word | off |
| `--add-multiple` | Offers `x = x + (z * c)` and `x = x - (z * c)`, at this cost for each word. z is another buffer | off |
| `--buffers` | The most temporaries (t0, t1, …) that untangling may use | 1 |
| `--budget` | The most moves to try. A move cancels a coefficient from one buffer by another | 100000000, which takes about 0.1 s on four cores, or 0.3 s with `--buffers 4` |
| `--words` | The n at which the recipe is run. The time for that grows as n² | 16 |
| `--time` | Also time the recipe and schoolbook multiplication on this machine, both multiplying a word at a time | off |

It exits with 1 if it finds no recipe, 2 for a wrong command line and 3 if its output was lost.

Each number of temporaries from 0 to 4 is searched with a fifth of the budget, and the fifths for
those over `--buffers` go unspent. So a higher limit makes all of a lower one's searches and more,
and never gives a dearer winner or loses one. To see what each temporary buys, change only
`--buffers`.

Every value has to fit in one word more than a piece or a product. With the default points, that
allows up to 18 products, as for 10 x 9 pieces, and only sometimes more. The search is a heuristic,
so the winner may not be the cheapest recipe that exists. A larger budget, or more candidates, may
even give a dearer winner, or none. For Toom-2.5 and Toom-3 it matches the best known untanglings.

## Fused steps
If your library can add a shifted or multiplied buffer to another in one pass, or you wonder whether
it should, give that routine's cost.

    tmp/main 3 3 --add-shifted 2 --add-multiple 4

Evaluating and untangling then use those steps where they pay, and the last line of Search says what
you'd pay without them.

      u2 = a1 + (a2 << 1)
      u2 = a0 + (u2 << 1)

    Untangle (7 additions, 2 shifts, 1 division, 1 shifted addition, 0 multiplied additions)
      w4 = w4 - (w0 << 2)

      The winner costs 76n to evaluate and untangle, with 0 temporaries.
      Without fused steps, the cheapest found costs 88n.

| Pieces | 3 3 | 4 4 | 6 6 | 8 8 | 10 9 |
|-|-|-|-|-|-|
| Without fused steps | 88n | 228n | 676n | 1580n | 3694n |
| At those costs | 76n | 188n | 492n | 964n | 1670n |

The search is the same as without these options, and its best finds are then written again with
fused steps. So adding an option never gives a dearer winner or loses one, and it adds well under a
second. But the search doesn't aim at the fused prices, so give realistic ones for the plain steps
too.

A fused step that costs more than its shifts and additions is written as those, if a buffer is free
within your limit and the values fit. The cost without fused steps is that of the cheapest plain
recipe in this run, which may be the winner written out. So it can be lower than what a run with
neither option prints, and it's never higher.

## Words that aren't 64 bits
Give the number of bits that your library keeps in each word. Then n counts those words, your costs
are for one of them, and Widths says what to allocate.

    tmp/main 3 3 --word-bits 30

The trial and `--time` still use 64-bit words.

    Split into pieces of n words, where X = 2^(30n)

      u0  n + 1 words, signed
      w0  2n words
      w3  2n + 1 words, signed
      w4  2n + 1 words

      Ran on 16 pairs of operands of 48 x 48 words of 64 bits, and matched schoolbook multiplication.

Every value has to fit in its one extra word, along with its sign. So narrow words may take other
points or a dearer recipe, and they allow fewer pieces. If no recipe that fits is found, it exits
with 1. Default runs reach these sizes:

| Word bits | 8 | 16 | 28 | 30 | 32 | 60 |
|-|-|-|-|-|-|-|
| Pieces | 4 4 | 6 5 | 8 7 | 8 8 | 8 8 | 11 10 |

The search is a heuristic, so near those sizes **a wider word can still get a dearer recipe, or
none**. `8 7` costs 2510n at 25 bits and 3298n at 26, and `11 10` has a recipe at 60 bits but not at
64. If that happens, try these:
- A `--word-bits` that's a few less than yours. That recipe's steps and widths hold for your words
  too, with your own X.
- `--buffers 4`, which is never worse, and lists what it found with fewer temporaries.
- A larger `--budget`, or `--points` with just the points that won at another size.

## What's proved
These hold of every run that prints a recipe, with fused steps or without. None says that a recipe
will be found, or that the program never stops with a panic. Reading the command line and turning
the recipe into text are only tested. The numbers are those of the rules in NOTES.md.

- **The recipe is right (1 to 3).** A recipe that passes verification gives the exact product of any
  two operands, with pieces of any size. None of its divisions or right shifts leaves a remainder,
  no buffer ever holds a value outside its stated width, and no piece is overwritten. The printer
  and the runner only accept a recipe that has passed. See `multiplies_all_operands` in
  src/recipe.stet, and src/meaning.stet for its terms.
- **It fits your words (3).** At your word size, no value needs more than one extra word, even with
  its sign. Every shift is by less than a word, and every divisor or factor fits in one word. That
  rests on a check of each recipe before it's printed. See `Design` in src/design.stet, and
  `fits_extra_word` in src/word_size.stet.
- **The winner is the cheapest found (4), in part.** A run makes many searches, and each hands in at
  most one recipe, its *find*. Writing those again with fused steps gives more finds. It's proved
  that the winner keeps to your buffer limit, that no find within that limit is cheaper at your
  costs, and that there's a winner if there's such a find. The line `Without fused steps` gives the
  cheapest find within the limit that has no fused step, and the winner is no dearer. See
  `hold_contest` in src/contest.stet, and src/prices.stet.

  When one find is written again, it's proved that each untangling which is finished and fits, with
  the plain evaluation, is kept unless another is as good. See `Lead.retraced` and `Lead.fused` in
  src/fusing.stet. Collecting those from the cores is only tested, and so is that each search hands
  in the cheapest of its untanglings that fit.
- **It uses only the candidate points (5).** The points that are listed for a recipe are all
  candidates, and the two factors of each product are the operands' values at its point. That rests
  on a check of each recipe before it's printed. See `evaluates_at_its_points` in src/design.stet.
- **It keeps to the budget (5).** The searches' counts of moves add up to the number that's
  reported, and that's at most the budget. That each search counts every move that its beam tries is
  only tested. Gaussian elimination and fusing aren't counted.
- **The estimate is true of the recipe (6).** The two formulas, and both costs in each row of the
  table, are what the recipe's steps and schoolbook multiplication come to at the given costs. The
  recipe is cheaper at the stated n and at every larger one, and at no smaller one. See
  `estimate_text` in src/summary.stet. That's by the model in src/prices.stet, and says nothing of
  real times.
- **The trial's arithmetic is exact.** Running a verified recipe on word arrays gives the exact
  product of any operands, and so does the schoolbook multiplication that it's compared with. Both
  use 64-bit words, whatever `--word-bits` is. See `Runner.multiply` in src/runner.stet, `multiply`
  in src/schoolbook.stet, and src/numbers.stet for their terms.

## What's checked on every run
A failure of any of these would stop the program before it printed anything.
- Each recipe that could be printed is verified. Its evaluation is compared with its points, and its
  widths and constants with the word size. The other finds are only counted, once any that don't
  fit a narrow word have been dropped.
- Every find's steps cost what its search, or its retracing, said.
- Each fused step is of a kind that was offered (9). It's proved that no recipe is printed without
  that check. A multiplied addition is also checked to be in place, and from another buffer.
- The proofs can't follow a search from one core to another. So each outcome that comes back is
  checked to be within its share of the budget.
- The winner is run on 16 pairs of operands, with the width of each step's result checked. Each
  answer is compared with schoolbook multiplication. Both use the same word products, so it's also
  checked modulo 2^61 - 1, by code that they don't share.

## What's only tested
- The search. Tests check that it finds recipes, and how cheap they are. It's tested to give the
  same moves, costs and counts as a plain one that plans every move step by step, in
  src/plain_search.tests, whichever of its untanglings fit. It tells states apart by 64-bit hashes.
  A collision could change which recipe is found, but it would do so on every run, and couldn't let
  a wrong one be printed.
- Which points are the default candidates, and that they give a recipe for up to 18 products.
- That a higher buffer limit never gives a dearer winner, or none (7). It's proved that a run's
  winner is its cheapest find. That it has all of a lower limit's finds is tested at every limit,
  for drawn points, costs and budgets.
- That adding a fused option never gives a dearer winner, or none (8), and that the cost without
  fused steps is at most what a run with neither option prints. Both are tested for drawn points,
  costs, budgets and limits. How cheap fused recipes are, and how ties go, are tested on examples.
- That the winner has no fused step that should have been written out (10), and that the cost
  without fused steps is at most that of the winner in plain steps. Drawn winners are written out by
  other code, in src/written_out.tests.
- That `--word-bits 64` gives the recipe, cost and estimate of a run without it, and that narrow
  words get a recipe where one just fits. Rules 7 and 8 are tested with narrow words too.
  test/common_words.py checks the costs of default runs at six word sizes.
- That every search's outcome comes back from its core, and that the output doesn't depend on how
  many cores there are.
- Reading the command line, and turning the recipe and its numbers into text. test/printed.py
  follows the printed text with Python's integers, and works out the product, the widths, the
  points, the headings, the cost, the formulas, the crossover and the table from it.
- That the word arithmetic and the runner never panic. They're tested against big integers, and on
  the largest sums that the vectors can meet.

## Speed
test/sweep.sh runs eight shapes from 3 x 3 to 9 x 8, each with a budget of 100 million moves and
`--words 1000`, and checks their output. That takes about 1 s in all on four cores. A run takes from
19 MB for the largest shape to 60 MB for the smallest, whose beam is widest. `STET_CORES` limits
the cores, and each has its own caches and beam, so fewer take less memory. The output is the same.

## The code
| In src/ | What it does |
|-|-|
| program, symbolic, recipe | Recipes, and their verification |
| meaning, prices, numbers | The terms of the claims: what a recipe does, what it costs, and what words stand for |
| proofs/ | Why verification is enough, and why the word arithmetic is exact |
| word_size, headroom | Whether a recipe fits the words, and the room that they leave the search |
| point, digits, evaluation | The points, and the steps that evaluate an operand at them |
| row, plan, tableau | Untangling as row reduction, and the steps for each move |
| quotes, stock | What a move costs and leaves behind, without writing its steps |
| table, catalog, reductions | Caches of rows and their cancellations, which searches share |
| offers, pair | The moves between two buffers, worked out once in each search |
| search, outlook, elimination | One search, how it ranks unfinished states, and the plain way to finish one |
| beam, filing, layer, supports | Taking the levels in turn, and expanding their states |
| tickets, scoring, ranking | Finding a level's best moves, and putting them in order |
| retrace, fusing | Writing the best finds again with fused steps |
| unfusing, contenders | Writing fused steps out as plain ones, and keeping the best of all those recipes |
| draft, temporaries, shortlist, design | Counting each find's steps, and turning the best into verified recipes |
| costs, point_sets, contest, crew | Sharing out the budget and the cores, and picking the winner |
| words, schoolbook, digit_products | Arithmetic on word arrays |
| runner, trial | Running and timing a recipe |
| estimate, listing, summary, main | The crossover, the output and the command line |
