# Notes

## Open questions
- The spec doesn't say whether a space has its full size from the start. Here a space starts small,
  and grows with the live cells up to `--heap`, so that a small problem takes little memory.
- The spec names no variable, so `x` is the only one.

## Rules that must always hold
1. The answer is the derivative of what I typed. Simplifying and printing never change its value.
2. Collection never changes an expression, and a shared cell stays shared.
3. I get the same answer whatever the heap's size, even with a collection at every allocation.
4. A shared subexpression is differentiated at most once in a pass.
5. I'm told that the heap is full only if the live cells fill it, and then I get no partial answer.
6. A collection's work follows the cells that are alive, and not the debris or the heap's limit.
7. A value that rounding has spoiled is never shown as if it were right.
