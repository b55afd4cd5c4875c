# Notes

## Rules that must always hold
1. The answer is the derivative of what I typed. Simplifying and printing never change its value, so
   one that's printed in full can be typed back in as a formula, and means the same.
2. Collection never changes an expression, and a shared cell stays shared.
3. I get the same answer whatever the heap's size, even with a collection at every allocation. What
   fits in one heap fits in every larger one, and fits with `--digits` or `--exact` too. So nothing
   that decides what's alive may depend on addresses, or on when collections happened.
4. A shared subexpression is differentiated at most once in a pass, or once for each order of a leap.
5. I'm told that the heap is full only if the live cells fill it, and then I get no partial answer.
6. A collection's work follows the cells that are alive, and not the debris or the heap's limit.
7. A leap gives the very expression that passes would. So every rule of the simplifier has to keep
   `D(a + b) = D(a) + D(b)` and `D(c*a) = c*D(a)` true cell for cell, and not only in value.
8. A value that rounding has spoiled is never shown as if it were right. With `--digits` or `--exact`,
   a value without `+/-` is the true one, exact or correctly rounded, and a bound always covers the
   true one.
9. Simplifying never hides that a step that I typed is undefined at my point. `--digits` and `--exact`
   give no value there. Plain `--at` refuses or shows `+/- infinity` if the step is more than 1e-6
   outside its domain.

## Other rules

### Reading and simplifying
- `^` groups to the right, and binds tighter than a minus sign: `-2^2` is -4.
- A printed result may have a value where the formula had none: `x/x` is 1, and `sqrt(x)^2` is `x`.
- `abs(abs(u))` simplifies to `abs(u)`, and `abs(exp(u))` to `exp(u)`. Otherwise `abs` and `sign` only
  simplify if their argument is a number, which `-pi` isn't.
- A power of a number is left as it's written if it may take more than 4,096 bits, and then doesn't
  count as a number. So neither `1e-1025` nor `1 + 1e-1025` is one. A power of a sum or a product is
  left too, if that of one of its coefficients may be that long.

### Printing
- A result is multiplied out and its like terms are gathered only if that makes it shorter, and only
  if it has at most 10,000 distinct parts and no step makes more than 128 terms.
- In a summary, equal parts count once. A number is one part, and each of its digits, above or below a
  fraction's bar, is a symbol wherever it occurs. A factor of 1 that isn't written is neither.
- A gathered result's parts are grouped as if its text were typed in: sums and products from the left,
  with a term's coefficient outside the rest. So `2*x*sin(x)` has the part `x*sin(x)`.

### Which steps are defined, under every option
- A typed step is judged at every order, with its operands simplified first.
- A negative number has only whole powers, so `x^(1/3)` is undefined at -8.
- `0^0` is 1. But at order 1 or more, a power is undefined where its base and exponent are both 0, if the
  exponent was typed with an `x`, even as `x - x`.
- At order 1 or more, `abs(u)` and `sign(u)` are refused as a corner where u is 0, if u was typed with
  an `x` and doesn't simplify to a number. A corner is reported before a step that's in doubt or out
  of range, or that's only in the derivative.
- A point that's typed with an `x` is a mistake, even `x/x`. That's reported before any other in it.

### Plain `--at`
- A typed step that's too large or too small for a float is judged by its sign, so `ln(x^201)` has a
  derivative at 100 and none at -100.
- A step counts as undefined if rounding has made it so, as for `ln(sin(x))` at `1e-400`. Once the point
  is judged, `x` is just a float, so `x/x` is refused at `1e-400`, as `1/x` is.
- A negative base that's too small for a float goes by its sign only if the exponent is a number. So
  `(-1e-400)^(1/2)` is refused, and `(-1e-400)^pi` is trusted.
- A power is known to be whole if its exponent simplifies to a whole number, or is one with no
  estimated error. So `x` is at 2, and `x + 1` isn't.
- The error after `+/-` is measured from the digits shown, and is rounded up. If rounding may have
  changed a `sign`, it covers each value that the `sign` could have.
- The error is `infinity` in each of these cases:
  - A typed step doesn't fit in a float, and its sign doesn't settle whether it's defined.
  - Rounding may have hidden a pole in any step of the formula or its derivative, as for
    `atan(tan(x))` at `pi/2`.
  - Rounding may have hidden a corner, or a `0^0` that would be undefined.
  - Floating point can't tell whether a negative number's exponent is whole.
  - A `sign` that rounding may have changed is in the point. Or it's under a division, root or other
    step that isn't always defined, and signs alone don't show that the step is.
  - A step of the point is in doubt, even if the derivative has no `x`.

### `--digits` and `--exact`
- The point is judged first, then what was typed, and then the derivative. In each, a step that's
  undefined or out of range is reported before one that can't be settled.
- If no precision settles a `sign`, it's anything from -1 to 1, so `--digits` gives `0 +/- 1` for
  `sign(sin(pi))`.
- With `--digits`, a bound is measured from the digits shown, and is written by the same rule as they
  are. So it's plain from 0.0001 up to 10^D.

### The heap
- The live cells of a pass are its input, the derivatives that it still needs, and the rule that
  it's working on. A pass normally keeps more, and reuses what earlier passes worked out. If that
  leaves no cells to spare, it's given up for a new pass that does neither. That happens at most once
  before a leap and once after, and it's a new pass for rule 4.
- From the fourth order on, a leap may be tried first. If it doesn't fit, passes start over, and only
  they can report a full heap.
- `--stats` counts the work of a pass or a leap that was given up, too.
- `--heap` counts the cells of one space. The other space, the index, a leap's plan, and printing or
  evaluating the result take memory besides.
