#!/bin/sh
# Runs the built program, $PROGRAM, at the sizes that the spec speaks of. It runs in an empty folder.
set -eu

check() {
  "$@" || { echo "failed: $*"; cat out err; exit 1; }
}

statistic() { sed -n "s/^$1: //p" err; }

# The nth derivative of ln(1 + x)/(1 - x) at 0 is n! * (1 - 1/2 + 1/3 - ...), to n terms. Dividing
# x by 200 divides that by 200^n, which keeps it within a float.
for heap in 2000000 500000; do
  timeout 60 "$PROGRAM" 'ln(1 + x/200)/(1 - x/200)' -n 400 --at 0 --heap $heap --stats > out 2> err
  check [ "$(cat out)" = 1.715767566e-52 ]
  check [ "$(statistic 'cells allocated')" -lt 250000 ]
done

# A factor's derivatives are needed at every order, so a leap doesn't fit here, and passes leave tens
# of millions of cells to the collector. The value is 400 * 399 times the 398th derivative above.
for heap in 2000000 1500000; do
  timeout 60 "$PROGRAM" 'x^2*(ln(1 + x/200)/(1 - x/200))' -n 400 --at 0 --heap $heap --stats > out 2> err
  check [ "$(cat out)" = 6.863008112e-48 ]
  check [ "$(statistic 'cells allocated')" -gt 30000000 ]
  check [ "$(statistic 'cells copied')" -lt "$(statistic 'cells allocated')" ]
done

# Nearly three million cells are alive at the end of this one.
timeout 60 "$PROGRAM" 'sin(sin(sin(x)))' -n 200 > out 2> err
check grep -q 'cut short: 2,805,911 distinct parts' out

# These don't fit.
code=0
timeout 60 "$PROGRAM" 'sin(sin(sin(x)))' -n 300 --stats > out 2> err || code=$?
check [ $code = 3 ]
check [ ! -s out ]
check [ "$(statistic 'most cells kept')" = 4000000 ]

# Around the smallest heap that holds a large problem, each larger one does too.
for heap in 238827 238828 238829 238830 238831 238840 239150; do
  code=0
  timeout 60 "$PROGRAM" 'x^2*(ln(1 + x)/(1 - x))' -n 200 --heap $heap > out 2> err || code=$?
  check [ $code = $((heap < 238829 ? 3 : 0)) ]
done

# This is nested about as deeply as one argument can be.
deep=$(awk 'BEGIN { n = 25000; for (i = 0; i < n; i++) printf "sin("; printf "x"; for (i = 0; i < n; i++) printf ")" }')
timeout 60 "$PROGRAM" "$deep" -n 3 --at 0 > out 2> err
check [ "$(cut -d ' ' -f 1 out)" = -25000 ]
timeout 60 "$PROGRAM" "$deep" -n 0 --max-length 200000 > out 2> err
check [ "$(cat out)" = "$deep" ]

# A leap splits a sum by recursion, and this one has more terms than it goes down to.
long=$(awk 'BEGIN { printf "1"; for (i = 1; i <= 12000; i++) printf "+x^%d", i }')
timeout 60 "$PROGRAM" "$long" -n 6 --at 0 > out 2> err
check [ "$(cut -d ' ' -f 1 out)" = 720 ]

# Each of these 21,000 divisions is judged, though none is left, and only the innermost is undefined.
deep=$(awk 'BEGIN { n = 21000; for (i = 0; i < n; i++) printf "1/(1+"; printf "x"; for (i = 0; i < n; i++) printf ")" }')
timeout 60 "$PROGRAM" "x+0*$deep" --at 1 > out 2> err
check [ "$(cat out)" = 1 ]
code=0
timeout 60 "$PROGRAM" "x+0*$deep" --at -1 > out 2> err || code=$?
check [ $code = 1 ]
check grep -q undefined err

# The sign is -1 here, so this is minus the first problem above.
timeout 60 "$PROGRAM" 'ln(abs(-1 - x/200))/(1 - x/200)*sign(x - 1)' -n 400 --at 0 > out 2> err
check [ "$(cat out)" = -1.715767566e-52 ]

# Each of these 18,000 corners is judged, and at 17,999 only the outermost is hit.
deep=$(awk 'BEGIN { n = 18000; for (i = 1; i < n; i++) printf "abs("; printf "abs(x)"; for (i = 1; i < n; i++) printf "-1)" }')
for option in '' --exact '--digits 1000'; do
  timeout 60 "$PROGRAM" "$deep" --at -20000 $option > out 2> err
  check [ "$(cat out)" = -1 ]
  code=0
  timeout 60 "$PROGRAM" "$deep" -n 20 --at 17999 $option > out 2> err || code=$?
  check [ $code = 1 ]
  check grep -q 'cannot tell whether the derivative exists' err
done

# Like terms are gathered in this, which has nearly as many parts as that allows. Its summary counts
# x, pi, the 9,990 calls, 2, two products and their sum.
deep=$(awk 'BEGIN { n = 9990; for (i = 0; i < n; i++) printf "sin("; printf "x"; for (i = 0; i < n; i++) printf ")" }')
timeout 60 "$PROGRAM" "$deep*(1+pi)+$deep" -n 0 > out 2> err
check grep -q 'cut short: 9,996 distinct parts' out
