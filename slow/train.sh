#!/bin/sh
# The work that src/main.counts is taken from. After rewriting a busy loop, take it again with:
#   stet build --profile -- sh slow/train.sh tmp/main
set -eu
program=$1

sh "$(dirname "$0")/load.sh" "$program"

# The load never collects, so these keep the collector and long numbers from being laid out as rare.
"$program" 'x^2*(ln(1+x)/(1-x))' -n 200 > /dev/null
"$program" '1/x' -n 3000 > /dev/null
"$program" 'x^x' -n 7 --collect-always > /dev/null

# It also prints little, and works out no true value.
"$program" 'sin(sin(sin(x)))' -n 12 --max-length 500000 > /dev/null
"$program" 'sin(sin(sin(x)))' -n 40 --at 0.5 --digits 30 > /dev/null
"$program" 'sin(sin(sin(x)))' -n 40 --at 0 --exact > /dev/null
