# Notes

## Rules that must always hold
1. A printed recipe gives the exact product, whatever the operands are.
2. No division or right shift in a printed recipe leaves a remainder.
3. No buffer ever holds a value outside its stated width.
4. The winner keeps to my buffer limit. No recipe that was found, fits my words and keeps to that
   limit is cheaper, and a run that found one is never refused.
5. The search uses only my candidate points, and the whole run tries no more moves than my budget.
6. By my costs, the recipe beats schoolbook multiplication at the stated size and at every larger
   one, and at no smaller one.
7. Raising only my buffer limit never makes the winner dearer, and never turns a recipe into a
   refusal.
8. Adding `--add-shifted` or `--add-multiple` to a command line that lacks it never makes the winner
   dearer, and never turns a recipe into a refusal.
9. A recipe uses only the kinds of step that I offered.
10. The winner has no shifted addition, or multiplied addition by a power of two, that costs more
    than a shift and an addition, if my limit leaves a temporary unused and the shifted value fits.

## Other rules
These are the rules that neither SPEC.md nor README.md gives. B is the number of bits in a word.

### Steps and their costs
- A step may write to a buffer that it reads.
- Multiplying by a constant is done by shifts and additions, or by the fused steps that are on
  offer. A fused step that's written out takes a shift into a free buffer and an addition or a
  subtraction, for each of its factor's signed binary digits.
- A fused step's bracketed value is never stored, so it needs no temporary and has no width. The
  trial and `--time` run the step in one pass over the words.
- Evaluation is by Horner's rule, with x and -x sharing their work, and isn't searched. It uses a
  fused step only where that costs less than plain ones.
- The estimate counts the extra word in each step.

### Points
- A point that's given twice, even as 1/2 and 2/4, is refused.
- The limit of 55 bits is on a point's weights, and not on a buffer's width. The weights of p/q are
  |p|^i q^j for i + j = LEFT + RIGHT - 2, and they have to add up to less than 2^55. Untangling
  works in the rest of the extra word, so a width may have up to 62 extra bits, and
  `9 9 --add-multiple 5` prints one of 57.
- A point is too large if it's over that limit, or its product doesn't fit in its extra word. If too
  few are left, the refusal says so.
- The default candidates skip each power of two whose (LEFT + RIGHT - 2)th power is over 2^45, or is
  2^B or more, and take the next simplest points. That's apart from ±8 and ±1/8 in README.md's
  table.
- If the budget can't cover every set of the candidates, the sets with the simplest points are
  tried, and never more than 4,096. The simplest set whose points' powers are all at most 2^45, and
  have at most three quarters of a word's bits, is always tried, if there is one. Larger ones often
  leave no room to untangle in.

### Searching, and what counts as found
- Every recipe that a run finishes counts as found if it fits my words, whether it was searched for
  or written again. A search only finishes the best of the last moves that it scores. It hands in
  only its best recipe, so a dearer one of its own with fewer temporaries isn't listed beside the
  winner.
- Of two recipes that cost the same, the one with fewer temporaries wins, and after that one with no
  fused step. But a search follows only one of the cheapest ways to the same values, so it can pass
  over a way with fewer temporaries.
- Below 63 bits, the search keeps to the room in the word and looks further past dead ends. That
  takes longer, and its winner may differ from the one for 64 bits, even where that one would fit.
- Plain Gaussian elimination also competes, so `--budget 0` usually gives a recipe.
- With fused steps on offer, the 64 cheapest finds for each number of temporaries are written again.
  Each keeps its cancellations, but its shifts and divisions may move. If no search finds a recipe
  without a temporary, Gaussian elimination with fused steps is tried on the first 64 sets of
  points. So `--add-shifted` may give a recipe where `--buffers 0` is refused.
- Writing fused steps out may take one temporary more than the search's four, or two with narrow
  words.

### The command
- The same command line always prints the same output, apart from the times that `--time` adds.
