# toom

toom is a command for people who write long-integer libraries. It designs recipes for Toom-Cook
multiplication, which is quicker than the schoolbook method once the numbers are long enough.

Toom-Cook splits each operand into pieces, and treats those as the coefficients of a polynomial. It
evaluates both polynomials at a few points, and multiplies the two values at each point. Then it
*untangles* those products into the coefficients of the answer, by additions, shifts and exact
divisions. A cheap way to untangle them is hard to find by hand.

You tell toom how many pieces each operand has. It searches for good points and a cheap untangling,
verifies the recipe for all operands, and prints it for you to write in your library's language.

## Designing a recipe
Build the program with `stet build`, which writes it to tmp/main. Then give it the number of pieces
in each operand. This command designs Toom-3, which has three pieces in each:

    tmp/main 3 3

It prints the following, and then a table that compares the two methods' costs at several sizes.

    Toom-Cook recipe for 3 x 3 pieces, at inf,0,1,-1,2

    Split into pieces of n words, where X = 2^(64n)
      a = a0 + a1*X + a2*X^2
      b = b0 + b1*X + b2*X^2

    Evaluate a (5 additions, 2 shifts, 0 divisions)
      u0 = a0 + a2
      u1 = u0 + a1
      u0 = u0 - a1
      u2 = a2 << 1
      u2 = u2 + a1
      u2 = u2 << 1
      u2 = u2 + a0

    Evaluate b (5 additions, 2 shifts, 0 divisions)
      v0 = b0 + b2
      v1 = v0 + b1
      v0 = v0 - b1
      v2 = b2 << 1
      v2 = v2 + b1
      v2 = v2 << 1
      v2 = v2 + b0

    Multiply
      w0 = a2 * b2     # at inf
      w1 = a0 * b0     # at 0
      w2 = u1 * v1     # at 1
      w3 = u0 * v0     # at -1
      w4 = u2 * v2     # at 2

    Untangle (8 additions, 3 shifts, 1 division)
      w4 = w4 - w3
      w3 = w2 - w3
      w2 = w2 - w1
      w4 = w4 / 3
      w4 = w4 - w2
      t0 = w0 << 2
      w4 = w4 - t0
      w3 = w3 >> 1
      w2 = w2 - w3
      w4 = w4 >> 1
      w3 = w3 - w4
      w2 = w2 - w0

    Assemble
      a*b = w1 + w3*X + w2*X^2 + w4*X^3 + w0*X^4

    Widths
      u0  n words + 1 bit + sign
      u1  n words + 2 bits
      u2  n words + 3 bits
      v0  n words + 1 bit + sign
      v1  n words + 2 bits
      v2  n words + 3 bits
      w0  2n words
      w1  2n words
      w2  2n words + 4 bits
      w3  2n words + 3 bits + sign
      w4  2n words + 6 bits
      t0  2n words + 2 bits

    Search
      Tried 15,859,458 moves on 126 sets of points.
      The winner costs 88n to evaluate and untangle, with 1 temporary.
      With 0 temporaries, the cheapest found costs 92n, at inf,0,1,-1,2.

    Checks
      Verified for all operands: the answer is right, no division leaves a remainder, and every
      value fits its width.
      Ran on 16 pairs of operands of 48 x 48 words, and matched schoolbook multiplication.

    Estimate
      Schoolbook costs 36n^2, and the recipe 20n^2 + 132n + 80.
      The recipe wins from n = 9, which is operands of 27 x 27 words.

Carry out the steps from top to bottom. Each name in them is a buffer that holds one long integer.

| Names | What they hold |
|-|-|
| a0, a1, … and b0, b1, … | These are the pieces of the operands a and b, lowest first. Each has n words, and no step changes one. |
| u0, u1, … | These hold the values of a at the points. Above, u1 ends as a0 + a1 + a2, which is its value at 1. |
| v0, v1, … | These hold the values of b in the same way. |
| w0, w1, … | Each starts as the product at one point, and ends as one coefficient of the answer. The point `inf` stands for the highest pieces. |
| t0, t1, … | These are the *temporaries*, which are any further buffers that untangling needs. |

**Assemble** adds up the coefficients, and multiplying by X just moves one up by n words. **Widths**
says how large each buffer has to be. One with a sign is in two's complement, and `>>` keeps its
sign.

The *winner* is the cheapest recipe that was found. Its cost of 88n is that of evaluating and
untangling, where a step of untangling counts twice because a product has 2n words. **Estimate**
adds the five products, by schoolbook multiplication, and the assembling. It leaves out calls and
copies, so a real library starts to gain somewhat later than it says.

## Options
You can give your own points, your own costs and a limit on temporaries, as these commands do.

    tmp/main 4 3 --points 0,1,-1,2,-2,1/2,inf --buffers 0
    tmp/main 4 4 --add 10 --shift 15 --divide 60 --multiply 17 --time

The two numbers are called LEFT and RIGHT, and each may be from 2 to 32. A recipe takes
LEFT + RIGHT - 1 points, and as many products. Costs are whole numbers up to 1,000,000, in any one
unit.

| Option | Meaning | Default |
|-|-|-|
| `--points` | The candidate points to choose from, which may be whole numbers, fractions and `inf` | 0, inf, ±1, ±2, ±1/2 and so on, with four to spare. For 17 and 18 products, also ±8 and ±1/8 |
| `--add`, `--shift`, `--divide` | The cost for each word of an addition or a subtraction, of a shift, and of an exact division | 2, 2, 8 |
| `--multiply` | The cost of one word product in schoolbook multiplication, with its addition | 4 |
| `--buffers` | The most temporaries that untangling may use | 1 |
| `--budget` | The most *moves* that the search may try. A move uses one buffer to cancel a coefficient from another | 100000000, which takes about 0.1 s on four cores, or 0.3 s with `--buffers 4` |
| `--add-shifted` | Offers `x = y + (z << k)`, `x = y - (z << k)` and `x = (z << k) - y`, at this cost for each word | off |
| `--add-multiple` | Offers `x = x + (z * c)` and `x = x - (z * c)`, at this cost for each word. z is another buffer | off |
| `--word-bits` | The bits in each of your words, from 8 to 64 | 64 |
| `--words` | The n for the *trial*, which runs the recipe on real operands. It may be up to 1,000,000, and the time grows as n² | 16 |
| `--time` | Also times the recipe and schoolbook multiplication on this machine, both multiplying a word at a time | off |

The program exits with 1 if it finds no recipe, with 2 for a wrong command line, and with 3 if its
output was lost.

### Fused steps
A *fused step* adds a shifted or multiplied buffer to another in one pass, as in
`w4 = w4 - (w0 << 2)`. The other steps are called *plain*. If your library has such a routine, or
you wonder whether it should, give its cost.

    tmp/main 3 3 --add-shifted 2 --add-multiple 4

Evaluating and untangling then use those steps where they pay, and Search ends by saying what you'd
pay without them.

      The winner costs 76n to evaluate and untangle, with 0 temporaries.
      Without fused steps, the cheapest found costs 88n.

Larger recipes save more.

| Pieces | 3 3 | 4 4 | 6 6 | 8 8 | 10 9 |
|-|-|-|-|-|-|
| Without fused steps | 88n | 228n | 676n | 1580n | 3694n |
| At those costs | 76n | 188n | 492n | 964n | 1670n |

The search tries the same moves as it does without these options. Its best recipes are then written
again with fused steps, which isn't counted in the budget and adds well under a second. So adding an
option never gives a dearer winner or loses one. But the search doesn't aim at the fused prices, so
give realistic ones for the plain steps too.

A fused step that costs more than its shifts and additions is written as those, if a buffer is free
within your limit and the values fit. The cost without fused steps is that of the cheapest plain
recipe in this run, which may be the winner written out. So it can be lower than what a run with
neither option prints, and it's never higher.

### Words that aren't 64 bits
Give the number of bits that your library keeps in each word.

    tmp/main 3 3 --word-bits 30

Then n counts those words, X is 2^(30n), and your costs are for one of them. Widths says what to
allocate in whole words, as in `w3  2n + 1 words, signed`. The trial and `--time` still use 64-bit
words, and `--words` counts those. With `--word-bits 64`, the recipe, its cost and its estimate are
the same as without the option.

## Limits
**Every value has to fit in one extra word,** beyond the n of a piece or the 2n of a product. That
word holds the sign too, if the buffer has one. A shift is always by less than a word, and a divisor
or a factor fits in one. With 64-bit words and the default points, that allows up to 18 products, as
for 10 x 9 pieces, and only sometimes more. Narrower words may take other points or a dearer recipe,
and they allow fewer pieces. Default runs reach these sizes:

| Word bits | 8 | 16 | 28 | 30 | 32 | 60 |
|-|-|-|-|-|-|-|
| Pieces | 4 4 | 6 5 | 8 7 | 8 8 | 8 8 | 11 10 |

A candidate point that's too large is left out without a message, unless that leaves too few.
NOTES.md says just which those are.

**The winner may not be the cheapest recipe that exists,** because the search is a heuristic. It
does match the best known untanglings for Toom-2.5 and Toom-3. You may meet these effects:
- A larger budget, or more candidates, can give a dearer winner, or none. `9 9` costs 3176n, and
  3192n with ten times the budget.
- Near the sizes above, a wider word can get a dearer recipe, or none. `8 7` costs 2510n at 25 bits
  and 3298n at 26, and `11 10` has a recipe at 60 bits but not at 64.
- A higher `--buffers` is never worse, and it can be better even if you have no buffer to spare.
  `3 3 --add-shifted 2` finds 76n with no temporary, but only 80n with `--buffers 0`.
- So a recipe that's listed beside the winner may not be the one that a lower limit prints.
  `5 5 --add-multiple 4` lists 424n with no temporary, and `--buffers 0` prints 428n.
- The advice in a refusal may not help. `8 8 --word-bits 28 --buffers 0` suggests `--buffers 1`,
  which is refused too.

If you get no recipe, or a dear one, try these:
- Use `--buffers 4`, which also lists what it found with fewer temporaries. Each number of
  temporaries from 0 to 4 is searched with a fifth of the budget, and the fifths for those over your
  limit go unspent. So a higher limit makes all of a lower one's searches, and more.
- Use a `--word-bits` that's a few less than yours. That recipe's steps and widths hold for your
  words too, with your own X.
- Use a larger `--budget`, or give `--points` just the points that won at another size.

**A large budget takes time and memory.** A default run takes under a second on four cores at any
word size, and tens of megabytes. `8 8` with a budget of 10^10 takes about 3 s and 500 MB, and a
budget of 10^12 can take minutes and over 2 GB. Costs of 0 make everything tie, which can take ten
times as long and four times the memory. To use less memory, set the environment variable
`STET_CORES` to fewer cores. That doesn't change the output.

## What's proved
The program is written in Stet, whose compiler proves claims about the code. These hold of every run
that prints a recipe. None of them says that a recipe will be found, or that the program never stops
with an internal error. They're about the recipe that the program holds, since turning it into text
is only tested. The numbers are those of the rules in NOTES.md.

- **The recipe is right (1 to 3).** It gives the exact product of any two operands, with pieces of
  any size. No division or right shift leaves a remainder, no buffer holds a value outside its
  stated width, and no piece is overwritten. Each recipe is verified before it's printed or run, and
  it's proved that passing is enough. See `multiplies_all_operands` in src/recipe.stet.
- **It fits your words (3).** No value needs more than one extra word, even with its sign. Every
  shift is by less than a word, and every divisor or factor fits in one. That rests on a check of
  each recipe before it's printed. See `Design` in src/design.stet.
- **It uses only your candidate points (5).** The two factors of each product are the operands'
  values at the point that's listed for it. That rests on a check too. See `evaluates_at_its_points`
  in src/design.stet.
- **The winner is the cheapest found (4), in part.** A run makes many searches, and each hands in at
  most one recipe. Writing those again with fused steps hands in more. If any of them keeps to your
  buffer limit, there's a winner that does too, and none of them within the limit is cheaper. The
  cost without fused steps is that of the cheapest plain one within the limit. See `hold_contest` in
  src/contest.stet.

  When one recipe is written again, each version that's finished and fits your words, with its
  evaluation left as it was, is kept unless another is as good. See `Lead.retraced` and `Lead.fused`
  in src/fusing.stet. Gathering those versions from all the cores is only tested, and so is that
  each search hands in the cheapest of its own recipes that fit.
- **It keeps to the budget (5).** The searches' counts of moves add up to the number that's printed,
  and that's at most the budget. That each search counts every move that it tries is only tested.
  The budget doesn't cover fused steps, or finishing an untangling by Gaussian elimination.
- **The estimate is true of the recipe (6).** The two formulas, and both costs in each row of the
  table, are what the recipe's steps and schoolbook multiplication come to at your costs. The recipe
  is cheaper at the stated n and at every larger one, and at no smaller one. That says nothing of
  real times. See `estimate_text` in src/summary.stet, and src/prices.stet for how costs are
  counted.
- **The trial's arithmetic is exact.** Running a verified recipe on arrays of 64-bit words gives the
  exact product of any operands, and so does the schoolbook multiplication that it's compared with.
  See `Runner.multiply` in src/runner.stet, and `multiply` in src/schoolbook.stet.

## What's checked on every run
If any of these checks failed, the program would stop before it printed anything.
- The winner and each recipe that's listed beside it are verified. Their evaluations are compared
  with their points, and their widths and constants with the word size.
- The steps of each recipe that a search hands in, or that's written again with fused steps, cost
  what was predicted for them.
- Each fused step is of a kind that you offered (9), and it's proved that no recipe is printed
  without that check. A multiplied addition is also checked to be in place, and from another buffer.
- No search that comes back from another core has gone over its share of the budget.
- The trial runs the winner on 16 pairs of operands, and checks the width of each step's result. It
  compares each answer with schoolbook multiplication, and checks it modulo 2^61 - 1 by code that
  the two don't share.

## What's only tested
- Tests check that the search finds recipes, and how cheap they are. They also check that it gives
  the same moves, costs and counts as a slow and simple search, in src/plain_search.tests. It tells
  half-done untanglings apart by 64-bit hashes. A collision could change which recipe is found, but
  it would do so on every run, and couldn't let a wrong one be printed.
- Tests check which points are the default candidates, and that they give a recipe for up to 18
  products.
- Tests with random points, costs and budgets check that a higher buffer limit (7) or another fused
  option (8) never gives a dearer winner or loses one. They do so with narrow words too.
- Random winners have their fused steps written as plain ones by separate code, in
  src/written_out.tests. That checks that none should have been plain (10), and that the cost
  without fused steps isn't too high. How cheap fused recipes are, and that a plain recipe wins a
  tie, are tested on examples.
- Tests check that `--word-bits 64` doesn't change the recipe, and that narrow words get a recipe
  where one just fits. test/common_words.py checks the costs of default runs at six word sizes.
- Tests check that every search comes back from its core, and that the output doesn't depend on how
  many cores there are.
- Reading the command line and writing the output are only tested. test/printed.py follows the
  printed text with Python's integers, and works out the product, the widths, the points, the costs
  and the estimate from it.
- The arithmetic on word arrays isn't proved never to stop with an error. It's tested against big
  integers, and on the largest sums that it can meet.

## Working on the code
`stet prove --thorough` proves the claims, and `stet test --thorough --scripts` runs the tests in
src/ and the scripts in test/. NOTES.md has the rules that a change has to keep.

A run turns the command line into a *request*, and makes a *draft* for each set of points, which is
a recipe with no untangling. A *race* shares the budget among searches for those drafts. Each search
keeps a *beam*, which is its most promising half-done untanglings. A finished and priced recipe is a
*find*, and *retracing* makes more finds by writing a search's moves again with fused steps. The
best finds are verified, and become *designs*.

| In src/ | What it does |
|-|-|
| main, request, costs | The command line, and what it asks for |
| contest | One whole run of the search, and the claims about its winner and its budget |
| point, point_sets, drafting, draft | The points, and the sets of them that are tried |
| digits, evaluation | The steps that evaluate an operand at the points |
| race, crew, search_result | Sharing out the budget and the cores |
| row, tableau, machine | Untangling as row reduction, and what it may use |
| plan, plan_align, plan_multiply, plan_fused | The steps for one move |
| quotes, stock | What a move costs and leaves behind, without writing its steps |
| table, catalog, reductions | Caches of rows and their cancellations, which searches share |
| offers, pair | The moves between two buffers, worked out once in each search |
| search, outlook, elimination | One search, how it ranks unfinished states, and the plain way to finish one |
| beam, filing, layer, supports | Taking the search's levels in turn, and expanding their states |
| tickets, scoring, ranking | Finding a level's best moves, and putting them in order |
| sketch, temporaries, find | An untangling's steps, their signs and their price |
| retrace, fusing | Writing the best finds again with fused steps |
| unfusing, contenders | Writing fused steps out as plain ones, and keeping the best of all those recipes |
| standings, design | Choosing the winner, and verifying what's printed |
| program, symbolic, recipe | Recipes, and their verification |
| magnitudes, word_size, headroom | How large values may get, whether a recipe fits the words, and a guide to that for the search |
| meaning, prices, numbers | The terms of the claims: what a recipe does, what it costs, and what words stand for |
| proofs/ | Why verification is enough, and why the word arithmetic is exact |
| words, schoolbook, digit_products | Arithmetic on word arrays |
| runner, trial | Running and timing a recipe |
| estimate, listing, summary | The size from which a recipe wins, and the output |

| In test/ | What it does |
|-|-|
| run.sh | Checks exit codes, `--time`, and that runs repeat on any number of cores |
| outputs.sh, outputs/ | Compares whole outputs with transcripts |
| recipes.py, printed.py | Lists command lines by subject, and follows the recipes that they print |
| buffers.py, common_words.py | Compares costs across buffer limits, and across word sizes |
| sweep.sh | Runs the eight shapes that the speed is tuned on, in about 1 s, and checks their output |
| toom.py | Runs the program for the Python scripts |
