#!/bin/sh
# Tests the output and exit codes of the built program, $PROGRAM.
. "$(dirname "$0")/helpers.sh"

run 0 'x * sin(x)'
expect printed 'sin(x) + x*cos(x)'
run 0 '1/x' -n 20 --collect-always
expect printed '2432902008176640000/x^21'
run 2 'sin(x'
expect printed ''
run 3 'exp(sin(x))' -n 20 --heap 100
expect printed ''
