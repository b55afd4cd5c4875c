# Notes

## Rules that must always hold
1. The answer is the derivative of what I typed. Simplifying and printing never change its value.
2. Collection never changes an expression, and a shared cell stays shared.
3. I get the same answer whatever the heap's size, even with a collection at every allocation.
   What fits in one heap fits in every larger one, so nothing that decides what's alive may depend
   on addresses, or on when collections happened.
4. A shared subexpression is differentiated at most once in a pass, or once for each order of a leap.
5. I'm told that the heap is full only if the live cells fill it, and then I get no partial answer.
6. A collection's work follows the cells that are alive, and not the debris or the heap's limit.
7. A value that rounding has spoiled is never shown as if it were right.
8. A leap gives the very expression that passes would. So every rule of the simplifier has to keep
   `D(a + b) = D(a) + D(b)` and `D(c*a) = c*D(a)` true cell for cell, and not only in value.
9. Simplifying never hides from `--at` that what I typed is undefined at my point.
10. With `--digits` or `--exact`, a value without `+/-` is the true one, exact or correctly rounded,
    and a bound always covers the true one.
11. They never give me a value where a step that I typed is undefined.
12. What fits in a heap without them fits with them, and rule 3 holds for them too.
13. A derivative that's printed in full can be typed back in as a formula, and means the same.
14. Where a step that I typed is more than 1e-6 outside its domain, plain `--at` refuses or shows
    `+/- infinity`.

## Other rules
- `x` is the only variable.
- A printed result may have a value where the formula had none: `x/x` is 1, and `sqrt(x)^2` is `x`.
  `0^0` is 1. Dividing by something that simplifies to 0 is refused as "division by zero".
- At every order, `--at` judges each division, power and function that was typed, with its operands
  simplified first, and exits with 1 if one is undefined. A step that's too large or too small for a
  float is judged by its sign, so `ln(x^201)` has a derivative at 100 and none at -100. If the sign
  doesn't settle it, the error is `infinity`.
- A point that's typed with an `x` is a mistake, even `x/x`. That's reported before any other in it.
- A negative base that's too small for a float goes by its sign only if the exponent is a number. So
  plain `--at` refuses `(-1e-400)^(1/2)`, and trusts `(-1e-400)^pi`.
- Plain `--at` knows a power to be whole if its exponent simplifies to a whole number, or is one with
  no estimated error. So `x` is at 2, and `x + 1` isn't.
- The point's steps are judged as the formula's are. An undefined one exits with 2, and one in doubt
  makes the error `infinity`, even if the derivative has no `x`. After that `x` is just a float, so
  `x/x` is refused at `1e-400`, as `1/x` is.
- At order 1 or more, a power is undefined where its base and exponent are both 0, if the exponent was
  typed with an `x`, even as `x - x`. If rounding may hide that they're 0, the error is `infinity`.
- At order 1 or more, `abs(u)` and `sign(u)` are refused as a corner where u is 0, if u was typed with
  an `x` and doesn't simplify to a number. If rounding may hide that it's 0, the error is `infinity`.
  A corner is reported before a step that's in doubt or out of range, or that's only in the derivative.
- If rounding may have changed a `sign`, the error covers each value that it could have. It's `infinity`
  if that `sign` is in the point, or under a division, root or other step that isn't always defined,
  unless signs alone show that the step is.
- `abs(abs(u))` simplifies to `abs(u)`, and `abs(exp(u))` to `exp(u)`. `abs(-pi)` and `sign(1e-1025)` stay,
  since their arguments aren't numbers.
- `--at` also refuses if a step of the derivative is undefined or overflows, even where the true
  derivative exists, as for `sqrt(x^4)` at 0, or `(-1)^(x + abs(x))` at -1. A step also counts as
  undefined if rounding has made it so, as for `ln(sin(x))` at `1e-400`.
- Each pass takes time, even once the derivatives repeat or are 0, so an order of 10^12 takes hours.
- `asin` or `acos` of something that simplifies to a number outside -1 to 1 is undefined. `1e-1025` is
  a power that's left as it's written, so `1 + 1e-1025` isn't such a number.
- A negative number has only whole powers, so `x^(1/3)` is undefined at -8. If floating point can't
  tell whether the exponent is whole, the value is shown with `+/- infinity`.
- The error after `+/-` is measured from the digits shown, and is rounded up. It's `infinity` if
  rounding may have hidden a pole in any step of the formula or its derivative, as for
  `atan(tan(x))` at `pi/2`.
- `--digits` and `--exact` judge those same steps by their true values, so what's said above of floats,
  rounding and `infinity` is only about plain `--at`. The point is judged first, then what was typed,
  and then the derivative. In each, a step that's undefined or out of range is reported before one
  that can't be settled.
- If no precision settles a `sign`, it's anything from -1 to 1, so `--digits` gives `0 +/- 1` for
  `sign(sin(pi))`.
- With `--digits`, a bound is measured from the digits shown, and is written by the same rule as they
  are. So it's plain from 0.0001 up to 10^D.
- `^` groups to the right, and binds tighter than a minus sign: `-2^2` is -4.
- A power of a number is left as it's written if it may take more than 4,096 bits. So is a power of
  a sum or a product, if that of one of its coefficients may.
- A result is multiplied out and its like terms are gathered only if that makes it shorter, and only
  if it has at most 10,000 distinct parts and no step makes more than 128 terms.
- A summary counts each digit of a number as a symbol, above or below a fraction's bar, wherever the
  number occurs. The number is one distinct part.
- In a summary, equal parts count once, and a factor of 1 that isn't written is neither a part nor a
  symbol. A gathered result's parts are grouped as if its text were typed in: sums and products from
  the left, with a term's coefficient outside the rest. So `2*x*sin(x)` has the part `x*sin(x)`.
- The live cells of a pass are its input, the derivatives that it still needs, and the rule that
  it's working on. A pass normally keeps more, and reuses what earlier passes worked out. If that
  leaves no cells to spare, it's given up for a new pass that does neither. That happens at most once
  before a leap and once after, and `--stats` counts the work of both. It's a new pass for rule 4.
- From the fourth order on, a leap may be tried first. If it doesn't fit, passes start over, and only
  they can report a full heap. `--stats` counts the work of both.
- `--heap` counts the cells of one space. The other space, the index, a leap's plan, and printing or
  evaluating the result take memory besides.
