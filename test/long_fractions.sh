#!/bin/sh
# Times the built program, $PROGRAM, on true values that are worked out in long fractions. The
# answers are from power series in another library's fractions, and are given by their checksums.
set -eu

# expect SECONDS CHECKSUM ARGUMENTS...
expect() {
  seconds=$1
  expected=$2
  shift 2
  timeout "$seconds" "$PROGRAM" "$@" > out || { echo "no answer in $seconds s: $*"; exit 1; }
  [ "$(cksum < out)" = "$expected" ] || { echo "wrong answer: $*"; cat out; exit 1; }
}

expect 8 '2675278646 3760' 'atan(x)' -n 100 --at 0.123456789 --exact
expect 60 '2261885669 7578' 'atan(x)' -n 200 --at 0.123456789 --exact
