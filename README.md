# toom

Designs Toom-Cook multiplication recipes for long-integer libraries. Give it the number of pieces in
each operand, and if you like, candidate points and what your word operations cost. It searches for
a cheap sequence of additions, shifts and exact divisions that untangles the products. Then it
verifies the recipe, runs it on word arrays, and prints it with each buffer's width and the size
from which it should beat schoolbook multiplication.

## Running it
`stet build` writes the program to tmp/main.

    tmp/main 3 3
    tmp/main 4 3 --points 0,1,-1,2,-2,1/2,inf --buffers 0
    tmp/main 4 4 --add 10 --shift 15 --divide 60 --multiply 17 --time

The first prints these lines, among others. Each piece has n words, and X is 2^(64n).

    Untangle (8 additions, 3 shifts, 1 division)
      w4 = w4 - w3
      w3 = w2 - w3
      w2 = w2 - w1
      w4 = w4 / 3
      w4 = w4 - w2
      t0 = w0 << 2
      w4 = w4 - t0
      w3 = w3 >> 1
      w2 = w2 - w3
      w4 = w4 >> 1
      w3 = w3 - w4
      w2 = w2 - w0

    Assemble
      a*b = w1 + w3*X + w2*X^2 + w4*X^3 + w0*X^4

      w3  2n words + 3 bits + sign

      The winner costs 88n to evaluate and untangle, with 1 temporary.
      With 0 temporaries, the cheapest found costs 92n, at inf,0,1,-1,2.

      The recipe wins from n = 9, which is operands of 27 x 27 words.

| Option | Meaning | Default |
|-|-|-|
| `--points` | Candidate points: whole numbers, fractions and `inf`. It picks LEFT + RIGHT - 1 of them | 0, inf, ±1, ±2, ±1/2 and so on, with four to spare |
| `--add`, `--shift`, `--divide` | The cost for each word, as whole numbers in any one unit | 2, 2, 8 |
| `--multiply` | The cost of one word product in schoolbook multiplication, with its addition | 4 |
| `--buffers` | The most temporaries (t0, t1, …) that untangling may use | 1 |
| `--budget` | The most moves to try. A move cancels a coefficient from one buffer by another | 20000000, which takes a second or two on four cores |
| `--words` | The n at which the recipe is run. The time for that grows as n² | 16 |
| `--time` | Also time the recipe and schoolbook multiplication on this machine | off |

It exits with 1 if it finds no recipe, 2 for a wrong command line and 3 if its output was lost.

Every value has to fit in one word more than a piece or a product. With the default points, that
allows up to 18 products, as for 10 x 9 pieces. The search is a heuristic, so the winner may not be
the cheapest recipe that exists. For Toom-2.5 and Toom-3 it matches the best known untanglings, and
above 16 products it gains little on plain elimination.

## What's proved
- A recipe that passes verification gives the exact product of any two operands, with pieces of any
  size. None of its divisions or right shifts leaves a remainder, and no buffer ever holds a value
  outside its stated width. The printer and the runner only accept a recipe that has passed. See
  `multiplies_all_operands` in src/recipe.stet, and src/meaning.stet for its terms.
- Among the recipes that the search hands in, the winner keeps to the buffer limit, and none that
  keeps to it has a lower recorded cost. Adding up that cost is only tested.
- Given the two cost formulas that are printed, the recipe is cheaper at the stated n and at every
  larger one, and at no smaller one. Deriving those formulas is only tested.

## What's only tested or checked
- The search isn't proved. Each recipe that it finds is verified on every run, and one that failed
  would stop the program. Tests check that it finds recipes, how cheap they are, and that it keeps
  to its points and its budget.
- That the printed text is the verified recipe is tested by test/printed.py, which follows the text
  with Python's integers and adds up its cost.
- The word arithmetic and the runner are tested against big integers. Every run also compares the
  winner with schoolbook multiplication, and checks the width of each step's result.

## The code
| In src/ | What it does |
|-|-|
| program, symbolic, recipe | Recipes, and their verification |
| meaning, proofs/ | What a recipe does to numbers, and why verification is enough |
| point, digits, evaluation | The points, and the steps that evaluate an operand at them |
| row, plan, tableau | Untangling as row reduction, and the steps for each move |
| search, outlook | The beam search, and how it ranks unfinished states |
| draft, temporaries | Turning moves into a verified recipe |
| costs, point_sets, contest | Sharing out the budget, and picking the winner |
| words, runner, trial | Running and timing a recipe on word arrays |
| estimate, listing, summary, main | The crossover, the output and the command line |
