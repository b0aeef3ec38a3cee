# Notes

## Open questions
- Does the buffer limit cover evaluation too? The spec asks for "a cheap untangling sequence that
  needs few temporary buffers", so the limit counts only the buffers that untangling needs beyond
  the one that holds each product.
- Does "cheapest" mean the untangling alone? Points that untangle cheaply can be dear to evaluate,
  so a recipe's cost here is that of both.

## Rules that must always hold
1. A printed recipe gives the exact product, whatever the operands are.
2. No division or right shift in a printed recipe leaves a remainder.
3. No buffer ever holds a value outside its stated width.
4. The winner keeps to my buffer limit, and no recipe that was found within that limit is cheaper.
5. The search uses only my candidate points, and tries no more moves than my budget.
6. By my costs, the recipe beats schoolbook multiplication at the stated size and at every larger
   one, and at no smaller one.
