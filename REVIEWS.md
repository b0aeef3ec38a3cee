# Reviews

## 2027-01-09, at 1444f95
Two bugs, both with narrow words. Neither prints a wrong recipe.

### Bug 1: a recipe that was found, and fits, is thrown away
SPEC.md and rule 4 say that the winner is the cheapest recipe found. NOTES.md says that the recipes
that fit compete, and that a run is refused if none is found. But the run may print a dearer one, or
exit with 1 and say "no recipe was found whose values fit in one extra word".

P is the usual Toom-4 set, `--points 0,1,-1,2,-2,1/2,inf`.

| Input | The right answer, at most | What the program did |
|-|-|-|
| `4 4 --word-bits 8 P` | 248n | 288n |
| `4 4 --word-bits 8 P --budget 10000000` | 252n | refused |
| `4 4 --word-bits 8 P --budget 1000000000` | 248n | refused, and advised a larger budget |
| `2 2 --word-bits 8 --points 0,1,-5/9` | 108n | refused |
| `5 4 --word-bits 10 --budget 1000000` | 298n | refused |
| `6 5 --word-bits 16 --add 1 --shift 6` | 762n | 935n |

The right answers come from a scratch copy, whose searches try no other moves, but hand in the
cheapest that fits of all the untanglings that they finished and priced. A separate script verified
its recipes and their widths. The first five rows have one set of points, so their searches are just
the committed program's. In the last, the better finds also change which sets go on to later rounds.
The copy's answer differed on 98 of 6,116 drawn command lines, most of them near a word's limit.

### Bug 2: so is a recipe with fused steps
| Input | The right answer, at most | What the program did |
|-|-|-|
| `8 7 --word-bits 32 --add-shifted 2 --budget 1000000` | 1280n | 1844n |
| `2 6 --word-bits 8 --add-multiple 4 --budget 10000` | 296n | refused, as above |
| `8 3 --word-bits 16 --add-shifted 2 --add-multiple 4` | 426n | 430n |

The same rules apply. These answers are among those that the program finishes and prices as it
writes its finds again with fused steps. They come from a second scratch copy, with the committed
searches, that hands in the cheapest of those that fits. They were verified in the same way. That
copy's answer differed on 53 of 1,338 drawn command lines.

### For the owner to decide
README.md or NOTES.md allows each of these, but they could hurt a user.
- **A wider word can lose a recipe, or get a much dearer one,** though the narrower word's recipe
  would fit it. `10 9` gets 7094n at 47 bits, and is refused at 48 and 49. `7 6` gets 1328n at 22
  bits, and 2118n at 23. Common sizes are hit too: `7 7` gets 1412n at 28 bits and 1296n at 26, and
  `8 7` gets 1792n at 32, where the 1578n recipe for 35 bits would fit. Bug 1 isn't the cause.
- **A refusal's advice may not help.** `8 8 --word-bits 32` suggests fewer pieces, smaller points or
  a larger budget, but not `--buffers 4`, which gives a recipe. `8 7 --word-bits 28 --buffers 0`
  suggests `--buffers 1`, which is refused too.
- **Points that don't fit are left out without a word.** With `--word-bits 8`, adding 3 and 4 to P
  changes nothing, and the output doesn't say why.
- **A larger budget can give a dearer winner.** `9 9` gets 3176n by default, and 3192n with ten
  times the budget.

### What I tried
- About 115,000 runs with drawn shapes, points, costs, budgets, limits, fused steps and word sizes,
  many with points at a word's limit. My own script checked each of the 96,000 printed recipes
  symbolically: its product, remainders, widths, constants, points, cost and crossover. I compared
  runs for rules 7 and 8, the line `Without fused steps`, `--word-bits 64`, and one core against
  four. Nothing failed or panicked.
- Default runs for 3 to 21 products, at every word size from 8 to 64. README.md's table of the sizes
  that they reach is right.
- About 1,500 command lines without `--word-bits`, against the build from before that option. The
  output was the same.
- Odd values of `--word-bits` and `--points`, the largest piece counts, budget and limit, `--time`,
  `--words` up to 300,000, and a full or closed output. All were handled.
- Costs of 0, which make everything tie. Those took up to five times as long with narrow words: 30 s
  against 7 s for `8 8 --word-bits 60 --buffers 4` with a budget of a billion.
