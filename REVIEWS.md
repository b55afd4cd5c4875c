# Reviews

## 2027-01-06, at d74aba3

### What I tried
- About 34,000 drawn formulas and points, against Taylor series in mpmath at 2,200 digits, up to order
  30. They had every function, huge and tiny numbers, and sums that cancel badly. Each ran with plain
  `--at`, `--digits` and `--exact`, and with its derivative typed back in, if that was printed in full.
  No defined value was wrong, apart from one `+/- 1` that was short by under 1e-30.
- The low orders again with `--collect-always`, and a sample in the heaps around the smallest that
  fits. No answer changed, and what fitted in one heap fitted in the larger ones.
- Odd text, the limits of the options, 20th derivatives of nested formulas, and formulas of up to
  120 KB, long or deep. Nothing panicked, and the slowest took 13 s. 32 million cells took under 2 s.

### Bugs
1. **Plain `--at` gives a value, at times with no warning, where a root, `asin` or `acos` is far outside
   its domain.** It happens where rounding has spoiled the argument.

   | Input | The step's true argument | Printed, with exit 0 |
   |-|-|-|
   | `'1+x^2*asin(4*(1-cos(x))/x^2)' -n 0 --at 1e-9` | about 2 | `1` |
   | `'x+x^4*(1/4-(1-cos(x))/x^2)^(3/2)' --at 1e-9` | about -1/4 | `1` |
   | `'x+0*acos(4*(1-cos(x))/x^2)' --at 1e-9` | about 2 | `1` |
   | `'sqrt(x)^2' --at 'sin(1e30)'` | about -0.09 | `1` |
   | `'sqrt(sinh(x)^2-cosh(x)^2+1/2)' -n 0 --at 20` | -1/2, at every x | `0.7071067812 +/- 11` |

   Each should be refused, or be shown with `+/- infinity`. README.md says so wherever a typed step
   has no value, and see rules 7 and 9 in NOTES.md. Its one exception is a step that's "just outside"
   the domain and "rounds onto its edge", and these do neither. `--digits 10` refuses all five as
   undefined, and `'ln(x)' --at 'sin(1e30)'` does get `+/- infinity`.

2. **`--exact` can't settle a step after a `sign` that's plainly 1 or -1.** This one is minor, since it
   prints no wrong value. Each of these exits with 1, and says "cannot settle whether a step of the
   calculation is defined".
   - `x --at '(-1)^sign(pi)' --exact`, and the same at `'sqrt(sign(pi)/3-1/3)'`. The derivative is
     exactly 1 and the point is defined, so it should print `1`, as it does at `'sign(pi)'`, and as
     `'x+0*(-1)^sign(x)' --at pi --exact` does. Even if the doubt were fair, the step is in the point,
     for which README.md gives exit 2.
   - `'x^sign(x)' --at -pi --exact`. Every step is defined, and `--digits 5` prints `-0.10132`. So the
     refusal should be "not known to be a fraction".

### Named gaps, for the owner to decide
README.md or NOTES.md allows each of these, and each does as they say.
- A step that rounds onto the edge of its domain is trusted, and the answer may carry no warning.
  `'sqrt(1-x)^2' --at 1+1e-20` prints `-1`, `'x^(3/2)+x' --at -1e-400` prints `1`, and so does
  `'x+(-1e-400)^pi' --at 1`. None has a value.
- Without `--at`, a formula that's defined nowhere may get a derivative. `1/((x+1)-(1+x))` gives `0`,
  and `ln(-1)*x` gives `ln(-1)`.
- `x*abs(x)` and `abs(x)^3` have the derivative 0 at 0, but `--at 0` says that a step is undefined.
  That's a textbook exercise, and a student could take the refusal to mean that there's no derivative.
- Like terms stop being gathered at 10,000 parts. `'x*exp(x)' -n 9000` prints `9000*exp(x) + x*exp(x)`,
  but `-n 10000` prints `exp(x) + exp(x) + ...`, cut short.
- Passes go on after the derivative is 0, so `'x^2' -n 1000000000` takes 8 s.
