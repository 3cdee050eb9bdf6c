#!/bin/sh
# Runs the built program, $PROGRAM, on buttons that fill the format's 65,535 pulses, once a tap has
# taken in part of a round, a hold has set the repeat, or a length has been split.
set -eu

# The bits come from a generator of our own, so that they're the same with every awk.
awk '
  function draw() { state = state * 16807 % 2147483647; return state / 2147483647 }
  function frame(seed, count) { state = seed; while (count-- > 0) printf " %d", draw() < 0.5 ? 500 : 1500 }
  function frames(seed, count, times) {
    frame(seed, count)
    while (--times > 0) { printf " 30000"; frame(seed, count) }
  }
  BEGIN {
    for (n = 0; n < 2; n++) {
      printf "cut: 9000 30000"; frame(1, 32763); print ""
      printf "held:"; frames(2, 21843, 3); print ""
      printf "slip:"; frames(3, 21843, 2); print ""
    }
    printf "cut: 9000 30000"; frames(1, 32767, 2); print ""
    printf "held:"; for (n = 0; n < 3; n++) { if (n) printf " 90000"; frames(2, 21843, 3) }; print ""
    printf "slip:"; frames(3, 21843, 2); printf " 30000"; frames(4, 21843, 2); print ""
    printf "split:"; for (at = 0; at < 65535; at++) printf " %d", 420 + 170 * draw(); print ""
  }' > captures

"$PROGRAM" captures --out buttons --memory 200000 --tick 200 > report
grep -qE 'cut +3 of 3 +32766 +32768 ' report
grep -qE 'held +3 of 3 +0 +65532 ' report
grep -qE 'slip +2 of 3 +0 +21844 ' report
grep -qE 'split +1 of 1 +65535 +0 +2 ' report
test -z "$(grep '^Warning' report)"
