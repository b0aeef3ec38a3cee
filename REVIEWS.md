# Reviews

Bugs 1 to 4 below have since been fixed.

## 2027-01-09, at 1444f95
Two bugs, both with narrow words. Neither prints a wrong recipe.

### Bug 1: a recipe that was found, and fits, is thrown away
SPEC.md and rule 4 say that the winner is the cheapest recipe found. NOTES.md says that the recipes
that fit compete, and that a run is refused if none is found. But the run may print a dearer one, or
exit with 1 and say "no recipe was found whose values fit in one extra word".

P is the usual Toom-4 set, `--points 0,1,-1,2,-2,1/2,inf`.

| Input | The right answer, at most | What the program did |
|-|-|-|
| `4 4 --word-bits 8 P` | 248n | 288n |
| `4 4 --word-bits 8 P --budget 10000000` | 252n | refused |
| `4 4 --word-bits 8 P --budget 1000000000` | 248n | refused, and advised a larger budget |
| `2 2 --word-bits 8 --points 0,1,-5/9` | 108n | refused |
| `5 4 --word-bits 10 --budget 1000000` | 298n | refused |
| `6 5 --word-bits 16 --add 1 --shift 6` | 762n | 935n |

The right answers come from a scratch copy, whose searches try no other moves, but hand in the
cheapest that fits of all the untanglings that they finished and priced. A separate script verified
its recipes and their widths. The first five rows have one set of points, so their searches are just
the committed program's. In the last, the better finds also change which sets go on to later rounds.
The copy's answer differed on 98 of 6,116 drawn command lines, most of them near a word's limit.

### Bug 2: so is a recipe with fused steps
| Input | The right answer, at most | What the program did |
|-|-|-|
| `8 7 --word-bits 32 --add-shifted 2 --budget 1000000` | 1280n | 1844n |
| `2 6 --word-bits 8 --add-multiple 4 --budget 10000` | 296n | refused, as above |
| `8 3 --word-bits 16 --add-shifted 2 --add-multiple 4` | 426n | 430n |

The same rules apply. These answers are among those that the program finishes and prices as it
writes its finds again with fused steps. They come from a second scratch copy, with the committed
searches, that hands in the cheapest of those that fits. They were verified in the same way. That
copy's answer differed on 53 of 1,338 drawn command lines.

### For the owner to decide
README.md or NOTES.md allows each of these, but they could hurt a user.
- **A wider word can lose a recipe, or get a much dearer one,** though the narrower word's recipe
  would fit it. `10 9` gets 7094n at 47 bits, and is refused at 48 and 49. `7 6` gets 1328n at 22
  bits, and 2118n at 23. Common sizes are hit too: `7 7` gets 1412n at 28 bits and 1296n at 26, and
  `8 7` gets 1792n at 32, where the 1578n recipe for 35 bits would fit. Bug 1 isn't the cause.
- **A refusal's advice may not help.** `8 8 --word-bits 32` suggests fewer pieces, smaller points or
  a larger budget, but not `--buffers 4`, which gives a recipe. `8 7 --word-bits 28 --buffers 0`
  suggests `--buffers 1`, which is refused too.
- **Points that don't fit are left out without a word.** With `--word-bits 8`, adding 3 and 4 to P
  changes nothing, and the output doesn't say why.
- **A larger budget can give a dearer winner.** `9 9` gets 3176n by default, and 3192n with ten
  times the budget.

### What I tried
- About 115,000 runs with drawn shapes, points, costs, budgets, limits, fused steps and word sizes,
  many with points at a word's limit. My own script checked each of the 96,000 printed recipes
  symbolically: its product, remainders, widths, constants, points, cost and crossover. I compared
  runs for rules 7 and 8, the line `Without fused steps`, `--word-bits 64`, and one core against
  four. Nothing failed or panicked.
- Default runs for 3 to 21 products, at every word size from 8 to 64. README.md's table of the sizes
  that they reach is right.
- About 1,500 command lines without `--word-bits`, against the build from before that option. The
  output was the same.
- Odd values of `--word-bits` and `--points`, the largest piece counts, budget and limit, `--time`,
  `--words` up to 300,000, and a full or closed output. All were handled.
- Costs of 0, which make everything tie. Those took up to five times as long with narrow words: 30 s
  against 7 s for `8 8 --word-bits 60 --buffers 4` with a budget of a billion.

## 2027-01-09, at 078264d
Two more bugs, both with 64-bit words and a fused step that's dear. Neither prints a wrong product.
The code is the same as in the review above, so bugs 1 and 2 are still open.

### Bug 3: the winner uses fused steps that don't pay, and credits them with a saving
README.md says that fused steps are used "where they pay". It offers the line `Without fused steps`
to an author who wonders whether to write such a routine. Here a shifted addition costs more than a
shift and an addition, and the temporary that those need is allowed and unused. So no such step
pays. Yet the winner has them, and the output says that the routine saves something.

| Input | The right answer, at most | What the program did |
|-|-|-|
| `7 7 --add-shifted 5` | 1100n | 1122n, with 11 fused steps, and "1136n" without them |
| `7 7 --add-shifted 6` | 1112n | 1132n, with 5, and "1136n" without them |
| `9 9 --add-shifted 5` | 3108n | 3122n, with 7, and "3176n" without them |
| `7 7 --add 10 --shift 15 --divide 60 --add-shifted 26` | 6800n | 6830n, with 15, and "7080n" without them |

Each right answer is the printed recipe itself, with every fused step written as a shift into one
temporary and an addition or a subtraction. So it has no fused step, and keeps to the buffer limit.
`7 7 --add-shifted 4` misleads in the same way: it prints 1092n against 1136n, but that recipe costs
1092n in plain steps too.

### Bug 4: with 64-bit words too, a recipe that was found is thrown away
Rule 4 says that no recipe that was found is cheaper than the winner. NOTES.md lets a find that's
written again compete if it uses a fused step, and each right answer here uses one. README.md's
warning about rule 4 names only narrow words.

| Input | The right answer, at most | What the program did |
|-|-|-|
| `6 6 --add 3 --shift 10 --add-multiple 30 --buffers 0` | 1702n | 1720n |
| `7 6 --add 4 --divide 12 --add-multiple 17` | 1238n | 1240n |
| `10 3 --shift 10 --divide 12 --add-multiple 42 --buffers 2 --budget 10000` | 3042n | 3262n |
| `9 2 --add 4 --shift 4 --divide 40 --add-shifted 7 --add-multiple 24 --budget 0` | 1919n | 1929n |

Like bug 2, this counts as found what the program finishes and prices as it writes its finds again.
The first three answers come from a scratch copy that hands in the cheapest of those with a fused
step in its untangling. Its answer differed on 20 of 3,500 drawn command lines. The last has fused
steps only in its evaluation, and comes from a copy that lets those compete, which differed on 1 of
6,500. Neither copy tries any other move or way. A separate script checked the product, remainders,
cost and temporaries of the right answers for both bugs.

### For the owner to decide
README.md or NOTES.md allows each of these, but they could hurt a user.
- **A cheaper recipe is dropped because it has no fused step.** NOTES.md says so, but SPEC.md says
  that the winner is the cheapest found. `10 9 --add-shifted 5` prints 3694n, though it had finished
  a plain recipe at 3618n. `8 8 --add-shifted 4` prints 1580n, and had 1568n. Letting those compete
  changed 275 of 3,000 drawn command lines with dear fused steps, and saved up to 17%.
- **Changing only `--buffers` may not show what a temporary buys.** `3 3 --add-shifted 2` gets 76n
  with no temporary, but 80n with `--buffers 0`. For `8 8` those are 1048n and 1084n. So an author
  with no buffer to spare can do better by allowing one.
- **A recipe that's listed beside the winner may be out of reach.** `5 5 --add-multiple 4` lists
  424n with no temporary. `--buffers 0` prints 428n, even when it's given the listed points.

### What I tried
- Fused steps that cost about as much as plain ones or more, and each limit's listed recipes against
  the lower limits' winners, for 3 to 19 products.
- Budgets from 10^10 to 10^12, with up to 24 products, watching time and memory. The most was 2.1 GB,
  in 122 s. With all costs 0, `8 8` takes ten times as long at 10^10, and I stopped it at 10^12.
- 2,500 runs with 13 to 18 products, the default points and drawn costs and budgets. Each gave a
  recipe, as README.md says. No default run that I timed took over 0.2 s.
- 9,000 runs for panics, with drawn fractions for up to 24 products, costs up to 1,000,000, `--words`
  up to 600 and `STET_CORES` up to 64. Each printed a recipe or a refusal.
- 12,000 candidate points at once, repeated and misspelled options, and `--time` against the
  estimate. All were handled.
