#!/bin/sh
# Times the built program, $PROGRAM, on true values that are worked out in long fractions. The
# answers are from power series in another library's fractions, and are given by their checksums.
set -eu

# expect SECONDS CHECKSUM ARGUMENTS...
expect() {
  seconds=$1
  expected=$2
  shift 2
  timeout "$seconds" "$PROGRAM" "$@" > out || { echo "no answer in $seconds s: $*"; exit 1; }
  [ "$(cksum < out)" = "$expected" ] || { echo "wrong answer: $*"; cat out; exit 1; }
}

expect 8 '2675278646 3760' 'atan(x)' -n 100 --at 0.123456789 --exact
expect 60 '2261885669 7578' 'atan(x)' -n 200 --at 0.123456789 --exact

# Each takes a second or two, and half a minute or more if every step looks for a common factor.
expect 20 '4276813797 4222' 'x/(1+x+x^3)' -n 75 --at 0.123456789 --exact
expect 20 '9895865 5681' '1/(1+x)/(2+x)/(3+x^2)' -n 80 --at -987654321/1000000007 --exact
expect 20 '2151726341 5937' 'ln(1+x^2)' -n 100 --at 355/113+1e-12 --exact

# Only fractions can show that this is 0.
expect 20 "$(echo 0 | cksum)" 'ln(1+x^2)-ln(2+2*x^2)' -n 100 --at 0.123456789 --digits 10
