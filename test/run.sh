#!/bin/sh
# Tests the output and exit codes of the built program, $PROGRAM. It runs in an empty folder.
set -eu

# expect CODE OUTPUT ARGUMENTS...
expect() {
  expected_code=$1
  expected=$2
  shift 2
  code=0
  "$PROGRAM" "$@" > out 2> err || code=$?
  if [ "$code" != "$expected_code" ] || [ "$(cat out)" != "$expected" ]; then
    echo "expected $expected_code and '$expected', but got $code and '$(cat out)': $(cat err)"
    exit 1
  fi
}

expect 0 'sin(x) + x*cos(x)' 'x * sin(x)'
expect 0 '2432902008176640000/x^21' '1/x' -n 20 --collect-always
expect 2 '' 'sin(x'
expect 3 '' 'exp(sin(x))' -n 20 --heap 100
