#!/bin/sh
# Runs --digits and --exact on the built program, $PROGRAM, at their largest sizes. The expected
# values are from another library's arithmetic.
. "$(dirname "$0")/helpers.sh"

# Nearly three million steps.
run 0 'sin(sin(sin(x)))' -n 200 --at 0.5 --digits 30
expect printed -7.03785386403189436278498187098e317

# The most digits, and the longest fraction that has to be exact.
run 0 '4*atan(x)' -n 0 --at 1 --digits 1000
expect grep -qx '3\.14159[0-9]\{984\}9216420199' out
run 0 '1/x' --at 1e4999 --exact
expect grep -qx -e '-1/10\{9998\}' out

run 0 "$deep_divisions" --at 1 --digits 1000
expect printed 1
run 1 "$deep_divisions" --at -1 --exact
expect grep -q undefined err

run 0 "$deep_sines" -n 3 --at 0 --exact
expect printed -25000
run 0 "$deep_sines" -n 0 --at 1 --digits 20
expect printed 0.010952587916524737026
