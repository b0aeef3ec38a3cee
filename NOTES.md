# Notes

## Open questions
- Should 63-bit and 64-bit words look further past dead ends, as narrower ones do? That gives `9 9`
  2808n at 60 bits against 3176n at 64, and takes up to twice as long. For now they don't, since
  runs without `--word-bits` have to stay as they are.

## Rules that must always hold
1. A printed recipe gives the exact product, whatever the operands are.
2. No division or right shift in a printed recipe leaves a remainder.
3. No buffer ever holds a value outside its stated width.
4. The winner keeps to my buffer limit. No recipe that was found, fits my words and keeps to that
   limit is cheaper, and a run that found one is never refused.
5. The search uses only my candidate points, and the whole run tries no more moves than my budget.
6. By my costs, the recipe beats schoolbook multiplication at the stated size and at every larger
   one, and at no smaller one.
7. Raising only my buffer limit never makes the winner dearer, and never turns a recipe into a
   refusal.
8. Adding `--add-shifted` or `--add-multiple` to a command line that lacks it never makes the winner
   dearer, and never turns a recipe into a refusal.
9. A recipe uses only the kinds of step that I offered.
10. The winner has no shifted addition, or multiplied addition by a power of two, that costs more
    than a shift and an addition, if my limit leaves a temporary unused and the shifted value fits.

## Other rules
- Words have 64 bits, or the B of `--word-bits`. A signed buffer is in two's complement, and `>>`
  keeps its sign. A step may write to a buffer that it reads, but never to an operand's piece.
- A value has one extra word at most, so `2n + 2 words` is never printed. The search's limit is 55
  bits. The extra word holds the sign too, so a buffer that can ever be negative has B - 1 extra
  bits at most, and any other has B.
- The costs are for one word, so a shift is by less than B bits, and a divisor or a factor is below
  2^B.
- With `--word-bits 64`, the recipe, its cost and its estimate are those without the option.
- The trial and `--time` use 64-bit words whatever B is, so `--words` counts those.
- The buffer limit counts only untangling's temporaries, which are its buffers beyond the one that
  holds each product.
- An operand has 2 to 32 pieces, a cost is at most 1,000,000, and `--words` is at most 1,000,000.
- A subtraction costs the same as an addition. Multiplying by a constant is done by shifts and
  additions, or by the fused steps that are on offer.
- A fused step's bracketed value is never stored, so it needs no temporary and has no width. Only
  the result has to fit its buffer. The trial and `--time` run the step in one pass over the words.
- A recipe's cost is that of evaluating and untangling together. It's for each word in a piece, so
  an untangling step counts twice.
- Evaluation is by Horner's rule, with x and -x sharing their work, and isn't searched. It uses
  a fused step only where that costs less than plain ones.
- Of two recipes that cost the same, the one with fewer temporaries wins, and after that one with no
  fused step. But a search follows only one of the cheapest ways to the same values, so it can pass
  over a way with fewer temporaries.
- Every recipe that a run finishes counts as found if it fits, whether it was searched for or
  written again, and with a fused step or without. A search only finishes the best of the last moves
  that it scores.
- The line `Without fused steps` gives the cheapest recipe with no fused step that this run found
  within the limit. That includes the winner written in plain steps, if that keeps to the limit and
  fits. The line is never above the cost with neither option, and may be below it.
- A fused step is written out as a shift into a free buffer and an addition or a subtraction. A
  multiplied addition takes those for each of its factor's signed binary digits.
- Each search hands in only its best recipe, so a dearer one of its own with fewer temporaries isn't
  listed beside the winner.
- A point that's given twice, even as 1/2 and 2/4, is refused.
- A point p/q is left out, without a word, if the sum of |p|^i q^j over i + j = LEFT + RIGHT - 2 is
  2^55 or more. The search needs the rest of the extra word to work in.
- A point whose product doesn't fit in its extra word is left out too. If that leaves too few, the
  refusal says so. The default candidates skip each power of two whose (LEFT + RIGHT - 2)th power
  is 2^B or more, and take the next simplest points.
- The search keeps to the room in a narrow word, so its moves and its winner may differ from those
  for 64 bits, even where that winner would fit. Below 63 bits it also looks further for states that
  aren't dead ends, which takes longer but tries no more than the budget's moves. An untangling that
  doesn't fit isn't a recipe, and doesn't count as found.
- If the budget can't cover every set of the candidates, the sets with the simplest points are
  tried, and never more than 4,096. The simplest set whose points' powers are all at most 2^45, and
  have at most three quarters of a word's bits, is always tried, if there is one. Larger ones often
  leave no room to untangle in.
- Plain Gaussian elimination also competes, and isn't counted in the budget. So `--budget 0` usually
  gives a recipe.
- With fused steps on offer, the searches and their count of moves are the same as without. The 64
  cheapest finds for each number of temporaries are then written again with fused steps. Each keeps
  its cancellations, but its shifts and divisions may move. That isn't counted in the budget. Fused
  steps have no search or budget of their own.
- If no search finds a recipe without a temporary, Gaussian elimination with fused steps is tried on
  the first 64 sets of points. So `--add-shifted` may give a recipe where `--buffers 0` is refused.
- A search uses four temporaries at most, whatever the limit. Writing fused steps out may take one
  more, or two with narrow words.
- The same command line always prints the same output, apart from the times that `--time` adds.
- A default run takes under a second on four cores, at any word size.
- The estimate is for one level of the recipe, with schoolbook multiplication for its products. It
  counts each step's extra word and adding up the answer, but not calls or copies, so the measured
  crossover is somewhat later.
