# Reviews

## 2027-01-06, at d74aba3

### What I tried
- About 34,000 drawn formulas and points, against Taylor series in mpmath at 2,200 digits, up to order
  30. They had every function, huge and tiny numbers, and sums that cancel badly. Each ran with plain
  `--at`, `--digits` and `--exact`, and with its derivative typed back in, if that was printed in full.
  No defined value was wrong, apart from one `+/- 1` that was short by under 1e-30.
- The low orders again with `--collect-always`, and a sample in the heaps around the smallest that
  fits. No answer changed, and what fitted in one heap fitted in the larger ones.
- Odd text, the limits of the options, 20th derivatives of nested formulas, and formulas of up to
  120 KB, long or deep. Nothing panicked, and the slowest took 13 s. 32 million cells took under 2 s.

### Bugs
1. **Plain `--at` gives a value, at times with no warning, where a root, `asin` or `acos` is far outside
   its domain.** It happens where rounding has spoiled the argument.

   | Input | The step's true argument | Printed, with exit 0 |
   |-|-|-|
   | `'1+x^2*asin(4*(1-cos(x))/x^2)' -n 0 --at 1e-9` | about 2 | `1` |
   | `'x+x^4*(1/4-(1-cos(x))/x^2)^(3/2)' --at 1e-9` | about -1/4 | `1` |
   | `'x+0*acos(4*(1-cos(x))/x^2)' --at 1e-9` | about 2 | `1` |
   | `'sqrt(x)^2' --at 'sin(1e30)'` | about -0.09 | `1` |
   | `'sqrt(sinh(x)^2-cosh(x)^2+1/2)' -n 0 --at 20` | -1/2, at every x | `0.7071067812 +/- 11` |

   Each should be refused, or be shown with `+/- infinity`. README.md says so wherever a typed step
   has no value, and see rules 7 and 9 in NOTES.md. Its one exception is a step that's "just outside"
   the domain and "rounds onto its edge", and these do neither. `--digits 10` refuses all five as
   undefined, and `'ln(x)' --at 'sin(1e30)'` does get `+/- infinity`.

2. **`--exact` can't settle a step after a `sign` that's plainly 1 or -1.** This one is minor, since it
   prints no wrong value. Each of these exits with 1, and says "cannot settle whether a step of the
   calculation is defined".
   - `x --at '(-1)^sign(pi)' --exact`, and the same at `'sqrt(sign(pi)/3-1/3)'`. The derivative is
     exactly 1 and the point is defined, so it should print `1`, as it does at `'sign(pi)'`, and as
     `'x+0*(-1)^sign(x)' --at pi --exact` does. Even if the doubt were fair, the step is in the point,
     for which README.md gives exit 2.
   - `'x^sign(x)' --at -pi --exact`. Every step is defined, and `--digits 5` prints `-0.10132`. So the
     refusal should be "not known to be a fraction".

### Named gaps, for the owner to decide
README.md or NOTES.md allows each of these, and each does as they say.
- A step that rounds onto the edge of its domain is trusted, and the answer may carry no warning.
  `'sqrt(1-x)^2' --at 1+1e-20` prints `-1`, `'x^(3/2)+x' --at -1e-400` prints `1`, and so does
  `'x+(-1e-400)^pi' --at 1`. None has a value.
- Without `--at`, a formula that's defined nowhere may get a derivative. `1/((x+1)-(1+x))` gives `0`,
  and `ln(-1)*x` gives `ln(-1)`.
- `x*abs(x)` and `abs(x)^3` have the derivative 0 at 0, but `--at 0` says that a step is undefined.
  That's a textbook exercise, and a student could take the refusal to mean that there's no derivative.
- Like terms stop being gathered at 10,000 parts. `'x*exp(x)' -n 9000` prints `9000*exp(x) + x*exp(x)`,
  but `-n 10000` prints `exp(x) + exp(x) + ...`, cut short.
- Passes go on after the derivative is 0, so `'x^2' -n 1000000000` takes 8 s.

## 2027-01-07, at 4badbf6

### What I tried
I looked where the review above didn't: at high orders, large heaps, summaries and running times. The
code hasn't changed since then, and both of its bugs are still there.
- About 11,000 drawn problems up to order 520, each in the smallest heap that fits, in several on
  either side of it, and in one of 2^30 cells. Another 2,200, some with long coefficients, in heaps
  that shrank by 4% at a time. No answer changed, and what fitted in one heap fitted in the larger ones.
- About 11,000 drawn formulas up to order 150, against Taylor series in mpmath: plain `--at`, `--digits`
  up to 1,000, `--exact`, and the printed derivative as Python reads it. No value was wrong.
- About 68,000 with numbers at the limits of range and precision, such as `1e1000000`, `2^33219` and
  `1e3000*sin(pi)`. Nothing panicked, and plain `--at`, `--digits 3` and `--digits 60` agreed.
- About 221,000 runs without `abs` or `sign`, against the build from before that ticket. Only the power
  of an exact 0 differed, as the ticket asks.
- The times of about 1,000 problems, mostly at orders from 20 to 10,000. Also exponents around 2^63,
  and formulas that look like options.

### Bugs
1. **A summary counts a repeated part more than once, if the result's like terms were gathered.** This
   one is minor, since the formula itself is right.
   - `'exp(sin(x))' -n 14` says "262 distinct parts". Print it in full with `--max-length 2000`, and type
     that back in with `-n 0`. It prints as the very same text, but now has "163 distinct parts".
   - `'x^2*(sin(x)+cos(x))+x^2*sin(x)+x^2*cos(x)' -n 0` prints `2*x^2*sin(x) + 2*x^2*cos(x)`, and with
     `--max-length 10` it says 14. That has at most 9: `2`, `x`, `x^2`, `2*x^2`, the two calls, the two
     terms and their sum.

   Equal parts should count once. That's what "distinct" means, and NOTES.md says that a number is one
   distinct part, wherever it occurs.

### Named gaps, for the owner to decide
README.md or NOTES.md allows each of these. The first two take far longer than README.md's examples.
- Long fractions can take minutes, even when only a few digits are asked for.
  `'atan(x)' -n 200 --at 0.123456789 --exact` takes over 8 minutes. Its answer is right, and has under
  4,000 digits on each side of the bar. A recurrence in Python's fractions gives it in 0.03 s.
  `'atan(x)+atan(1/x)' -n 80 --at 0.123456789 --digits 10` takes nearly 4 minutes to print `0`.
- A problem that doesn't fit is slow to say so, and slower after the advice to "try a larger --heap".
  `'x/(1-x)' -n 10000` exits with 3 after 108 s, and with `--heap 16000000` after 12 minutes. With
  `--heap 20000000` it's answered in 1 s.
- `--at` judges steps at the point alone, so it may give a derivative where the formula has no value
  just beside the point, on either side. With `--exact`, `'x+0*sqrt(-x^2)' --at 0` prints `1`, and
  `'(-2)^x/(-2)^x' --at 2` prints `0`. Neither has a derivative there.
- An ordinary value is refused if a step on the way is too large or too small. `'1/x' -n 200 --at 100`
  is refused, though `--digits 10` prints `7.886578674e-28`. It's the other way around for
  `'x+exp(-x^2)' --at 2000`, which prints `1`, but is "out of range" with `--digits 5`.
