#!/bin/sh
# Times three kinds of work: high orders that would leave much debris, high orders of nested formulas,
# and a student's 20th derivatives. Run it as: sh slow/load.sh PROGRAM
set -eu
program=$1

debris() {
  "$program" 'ln(1+x)/(1-x)' -n 600
  "$program" 'sqrt(1+x)*ln(x)' -n 500
  "$program" 'ln(1+x/200)/(1-x/200)' -n 500 --at 0.5
  "$program" 'ln(1+x/200)/(1-x/200)' -n 500 --at 0.5 --heap 800000
}

nested() {
  for formula in 'sin(sin(sin(x)))' 'x^x' 'tan(ln(1+x^2))'; do "$program" "$formula" -n 200; done
  "$program" 'exp(sin(x))/(1+x^2)' -n 250
  "$program" 'atan(x)' -n 350
}

student() {
  for _ in 1 2 3 4 5 6 7 8 9 10; do
    for formula in 'ln(1+x)/(1-x)' 'sqrt(1+x)*ln(x)' 'ln(1+x/200)/(1-x/200)' 'sin(sin(sin(x)))' \
      'x^x' 'tan(ln(1+x^2))' 'exp(sin(x))/(1+x^2)' 'atan(x)' 'exp(sin(x))' 'x/(exp(x)-1)'; do
      "$program" "$formula" -n 20
      "$program" "$formula" -n 20 --at 0.5
    done
  done
}

for shape in debris nested student; do
  start=$(date +%s%N)
  checksum=$($shape | cksum)
  echo "$shape: $(( ($(date +%s%N) - start) / 1000000 )) ms, output $checksum"
done
