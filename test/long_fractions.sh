#!/bin/sh
# Times the built program, $PROGRAM, on true values that are worked out in long fractions. The
# answers are from power series in another library's fractions, and are given by their checksums.
. "$(dirname "$0")/helpers.sh"

has_checksum() { [ "$(cksum < out)" = "$1" ]; }

seconds=8
run 0 'atan(x)' -n 100 --at 0.123456789 --exact
expect has_checksum '2675278646 3760'

seconds=60
run 0 'atan(x)' -n 200 --at 0.123456789 --exact
expect has_checksum '2261885669 7578'

# Each takes a second or two, and half a minute or more if every step looks for a common factor.
seconds=20
run 0 'x/(1+x+x^3)' -n 75 --at 0.123456789 --exact
expect has_checksum '4276813797 4222'
run 0 '1/(1+x)/(2+x)/(3+x^2)' -n 80 --at -987654321/1000000007 --exact
expect has_checksum '9895865 5681'
run 0 'ln(1+x^2)' -n 100 --at 355/113+1e-12 --exact
expect has_checksum '2151726341 5937'

# Only fractions can show that this is 0.
run 0 'ln(1+x^2)-ln(2+2*x^2)' -n 100 --at 0.123456789 --digits 10
expect has_checksum "$(echo 0 | cksum)"
