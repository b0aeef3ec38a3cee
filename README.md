# toom

Designs Toom-Cook multiplication recipes for long-integer libraries. Give it the number of pieces in
each operand, and if you like, candidate points and what your word operations cost. It searches for
a cheap sequence of additions, shifts and exact divisions that untangles the products. Then it
verifies the recipe, runs it on word arrays, and prints it with each buffer's width and the size
from which it should beat schoolbook multiplication.

## Running it
`stet build` writes the program to tmp/main.

    tmp/main 3 3
    tmp/main 4 3 --points 0,1,-1,2,-2,1/2,inf --buffers 0
    tmp/main 4 4 --add 10 --shift 15 --divide 60 --multiply 17 --time

The first prints these lines, among others. Each piece has n words, and X is 2^(64n).

    Untangle (8 additions, 3 shifts, 1 division)
      w4 = w4 - w3
      w3 = w2 - w3
      w2 = w2 - w1
      w4 = w4 / 3
      w4 = w4 - w2
      t0 = w0 << 2
      w4 = w4 - t0
      w3 = w3 >> 1
      w2 = w2 - w3
      w4 = w4 >> 1
      w3 = w3 - w4
      w2 = w2 - w0

    Assemble
      a*b = w1 + w3*X + w2*X^2 + w4*X^3 + w0*X^4

      w3  2n words + 3 bits + sign

      The winner costs 88n to evaluate and untangle, with 1 temporary.
      With 0 temporaries, the cheapest found costs 92n, at inf,0,1,-1,2.

      The recipe wins from n = 9, which is operands of 27 x 27 words.

| Option | Meaning | Default |
|-|-|-|
| `--points` | Candidate points: whole numbers, fractions and `inf`. It picks LEFT + RIGHT - 1 of them | 0, inf, ±1, ±2, ±1/2 and so on, with four to spare |
| `--add`, `--shift`, `--divide` | The cost for each word, as whole numbers in any one unit | 2, 2, 8 |
| `--multiply` | The cost of one word product in schoolbook multiplication, with its addition | 4 |
| `--buffers` | The most temporaries (t0, t1, …) that untangling may use | 1 |
| `--budget` | The most moves to try. A move cancels a coefficient from one buffer by another | 20000000, which takes about 0.1 s on four cores |
| `--words` | The n at which the recipe is run. The time for that grows as n² | 16 |
| `--time` | Also time the recipe and schoolbook multiplication on this machine, both multiplying a word at a time | off |

It exits with 1 if it finds no recipe, 2 for a wrong command line and 3 if its output was lost.

Every value has to fit in one word more than a piece or a product. With the default points, that
allows up to 18 products, as for 10 x 9 pieces. The search is a heuristic, so the winner may not be
the cheapest recipe that exists. For Toom-2.5 and Toom-3 it matches the best known untanglings, and
above 16 products it gains little on plain elimination.

## What's proved
- A recipe that passes verification gives the exact product of any two operands, with pieces of any
  size. None of its divisions or right shifts leaves a remainder, and no buffer ever holds a value
  outside its stated width. The printer and the runner only accept a recipe that has passed. See
  `multiplies_all_operands` in src/recipe.stet, and src/meaning.stet for its terms.
- Among the recipes on the shortlist, the winner keeps to the buffer limit, and none that keeps to
  it has a lower recorded cost. Drawing up the shortlist and adding up that cost are only tested.
- Given the two cost formulas that are printed, the recipe is cheaper at the stated n and at every
  larger one, and at no smaller one. Deriving those formulas is only tested.

## What's only tested or checked
- The search isn't proved. Its finds are shortlisted by the costs that it adds up, so that only
  those that could be printed are written out. Each of those is verified on every run, and one that
  failed, or cost something else, would stop the program. Tests check that the search finds recipes,
  how cheap they are, that it keeps to its points and its budget, and that the shortlist loses no
  winner.
- The search is tested to give the same moves, costs and counts as a plain one that plans every move
  step by step, in src/plain_search.tests. It tells states, and patterns of zeros, apart by 64-bit
  hashes. A collision could change which recipe is found, but not let a wrong one be printed.
- That the printed text is the verified recipe is tested by test/printed.py, which follows the text
  with Python's integers and adds up its cost.
- The word arithmetic and the runner are tested against big integers. Every run also compares the
  winner with schoolbook multiplication, and checks the width of each step's result. For long
  operands, schoolbook multiplication skips runs of zeros and ones, or works on short digits in
  vectors. Both ways are tested against multiplying a word at a time.

## Speed
test/sweep.sh runs eight shapes from 3 x 3 to 9 x 8, each with a budget of 100 million moves and
`--words 1000`, and checks their output. That takes about 2 s in all on four cores. A run takes from
25 MB for the largest shape to 125 MB for the smallest, whose beam is widest. `STET_CORES` limits
the cores, and each has its own caches and beam, so fewer take less memory. The output is the same.

## The code
| In src/ | What it does |
|-|-|
| program, symbolic, recipe | Recipes, and their verification |
| meaning, proofs/ | What a recipe does to numbers, and why verification is enough |
| point, digits, evaluation | The points, and the steps that evaluate an operand at them |
| row, plan, tableau | Untangling as row reduction, and the steps for each move |
| quotes, stock | What a move costs and leaves behind, without writing its steps |
| table, catalog, reductions | Caches of rows and their cancellations, which searches share |
| offers, pair | The moves between two buffers, worked out once in each search |
| search, outlook, elimination | One search, how it ranks unfinished states, and the plain way to finish one |
| beam, filing, layer, supports | Taking the levels in turn, and expanding their states |
| tickets, scoring, ranking | Finding a level's best moves, and putting them in order |
| draft, temporaries, shortlist | Turning the best finds into verified recipes |
| costs, point_sets, contest, crew | Sharing out the budget and the cores, and picking the winner |
| words, schoolbook, digit_products | Arithmetic on word arrays |
| runner, trial | Running and timing a recipe |
| estimate, listing, summary, main | The crossover, the output and the command line |
