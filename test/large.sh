#!/bin/sh
# Runs the built program, $PROGRAM, at the sizes that the spec speaks of.
. "$(dirname "$0")/helpers.sh"

statistic() { sed -n "s/^$1: //p" err; }

# The nth derivative of ln(1 + x)/(1 - x) at 0 is n! * (1 - 1/2 + 1/3 - ...), to n terms. Dividing
# x by 200 divides that by 200^n, which keeps it within a float.
for heap in 2000000 500000; do
  run 0 'ln(1 + x/200)/(1 - x/200)' -n 400 --at 0 --heap $heap --stats
  expect printed 1.715767566e-52
  expect [ "$(statistic 'cells allocated')" -lt 250000 ]
done

# A factor's derivatives are needed at every order, so a leap doesn't fit here, and passes leave tens
# of millions of cells to the collector. The value is 400 * 399 times the 398th derivative above.
for heap in 2000000 1500000; do
  run 0 'x^2*(ln(1 + x/200)/(1 - x/200))' -n 400 --at 0 --heap $heap --stats
  expect printed 6.863008112e-48
  expect [ "$(statistic 'cells allocated')" -gt 30000000 ]
  expect [ "$(statistic 'cells copied')" -lt "$(statistic 'cells allocated')" ]
done

# Nearly three million cells are alive at the end of this one.
run 0 'sin(sin(sin(x)))' -n 200
expect grep -q 'cut short: 2,805,911 distinct parts' out

# These don't fit.
run 3 'sin(sin(sin(x)))' -n 300 --stats
expect [ ! -s out ]
expect [ "$(statistic 'most cells kept')" = 4000000 ]

# Around the smallest heap that holds a large problem, each larger one does too.
for heap in 238827 238828 238829 238830 238831 238840 239150; do
  run $((heap < 238829 ? 3 : 0)) 'x^2*(ln(1 + x)/(1 - x))' -n 200 --heap $heap
done

run 0 "$deep_sines" -n 3 --at 0
expect [ "$(cut -d ' ' -f 1 out)" = -25000 ]
run 0 "$deep_sines" -n 0 --max-length 200000
expect printed "$deep_sines"

# A leap splits a sum by recursion, and this one has more terms than it goes down to.
long=$(awk 'BEGIN { printf "1"; for (i = 1; i <= 12000; i++) printf "+x^%d", i }')
run 0 "$long" -n 6 --at 0
expect [ "$(cut -d ' ' -f 1 out)" = 720 ]

run 0 "$deep_divisions" --at 1
expect printed 1
run 1 "$deep_divisions" --at -1
expect grep -q undefined err

# The sign is -1 here, so this is minus the first problem above.
run 0 'ln(abs(-1 - x/200))/(1 - x/200)*sign(x - 1)' -n 400 --at 0
expect printed -1.715767566e-52

# Each of these 18,000 corners is judged, and at 17,999 only the outermost is hit.
deep="abs($(nested 17999 'abs(' ')-1'))"
for option in '' --exact '--digits 1000'; do
  run 0 "$deep" --at -20000 $option
  expect printed -1
  run 1 "$deep" -n 20 --at 17999 $option
  expect grep -q 'cannot tell whether the derivative exists' err
done

# Like terms are gathered in this, which has nearly as many parts as that allows. Its summary counts
# x, pi, the 9,990 calls, 2, two products and their sum.
deep=$(nested 9990 'sin(' ')')
run 0 "$deep*(1+pi)+$deep" -n 0
expect grep -q 'cut short: 9,996 distinct parts' out
