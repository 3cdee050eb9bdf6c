#!/bin/sh
# Runs the built program, $PROGRAM, on 300 captures of one button. As the tolerance passes their
# noise, many pairs agree and many don't, which is the hardest case for finding the largest group.
set -eu

# The noise comes from a generator of our own, so that it's the same with every awk.
awk '
  function draw() { state = state * 16807 % 2147483647; return state / 2147483647 - 0.5 }
  BEGIN {
    state = 1
    for (n = 0; n < 300; n++) {
      printf "a:"
      for (at = 0; at < 67; at++) {
        printf " %d", (at % 4 == 3 ? 1690 : 560) * (1 + 0.08 * (draw() + draw() + draw()))
      }
      print ""
    }
  }' > captures
sort captures > sorted

# A separate search found that the largest group has 144 at 9%, 254 at 10% and 296 at 11%.
for tolerance in 6 7 8 9; do
  code=0
  timeout 20 "$PROGRAM" captures --out buttons --tolerance "$tolerance" 2> error || code=$?
  test "$code" = 1
  grep -qF 'no more than 150 of 300 captures agree' error
done

for case in 10:254 11:296 14:300; do
  timeout 20 "$PROGRAM" captures --out buttons --tolerance "${case%:*}" > report
  grep -qF " ${case#*:} of 300 " report
  timeout 20 "$PROGRAM" sorted --out again --tolerance "${case%:*}" > report
  cmp buttons again
done
