#!/bin/sh
# This goes through 3.5 million steps at each precision, and then in long fractions. It has to take
# under a minute, which a busy machine may miss. Run it as: sh slow/long_fractions.sh PROGRAM
set -eu

[ "$(timeout 60 "$1" 'atan(x)+atan(1/x)' -n 80 --at 0.123456789 --digits 10)" = 0 ]
