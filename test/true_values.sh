#!/bin/sh
# Runs --digits and --exact on the built program, $PROGRAM, at their largest sizes. The expected
# values are from another library's arithmetic.
set -eu

# expect PATTERN ARGUMENTS...
expect() {
  pattern=$1
  shift
  timeout 60 "$PROGRAM" "$@" > out
  grep -qx -e "$pattern" out || { echo "expected $pattern, but got $(cat out)"; exit 1; }
}

# Nearly three million steps.
expect '-7.03785386403189436278498187098e317' 'sin(sin(sin(x)))' -n 200 --at 0.5 --digits 30

# The most digits, and the longest fraction that has to be exact.
expect '3\.14159[0-9]\{984\}9216420199' '4*atan(x)' -n 0 --at 1 --digits 1000
expect '-1/10\{9998\}' '1/x' --at 1e4999 --exact

# Each of these 21,000 divisions is judged, though none is left, and only the innermost is undefined.
deep=$(awk 'BEGIN { n = 21000; for (i = 0; i < n; i++) printf "1/(1+"; printf "x"; for (i = 0; i < n; i++) printf ")" }')
expect 1 "x+0*$deep" --at 1 --digits 1000
if "$PROGRAM" "x+0*$deep" --at -1 --exact 2> err; then exit 1; fi
grep -q undefined err

# This is nested about as deeply as one argument can be.
deep=$(awk 'BEGIN { n = 25000; for (i = 0; i < n; i++) printf "sin("; printf "x"; for (i = 0; i < n; i++) printf ")" }')
expect -25000 "$deep" -n 3 --at 0 --exact
expect 0.010952587916524737026 "$deep" -n 0 --at 1 --digits 20
