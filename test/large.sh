#!/bin/sh
# Runs the built program, $PROGRAM, at the format's limits: 255 buttons, and 65,535 pulses in one.
set -eu

# Each button has 20 noisy NEC presses, of which the first is a stray.
awk '
  function pulse(micros) { printf " %d", micros * (0.92 + 0.16 * rand()) }
  function press(value, rounds,  bit) {
    pulse(9000); pulse(4500)
    for (bit = 0; bit < 32; bit++) { pulse(560); pulse(int(value / 2 ^ bit) % 2 ? 1690 : 560) }
    pulse(560); pulse(40000)
    while (rounds-- > 0) { pulse(9000); pulse(2250); pulse(560); pulse(96000) }
  }
  BEGIN {
    for (button = 0; button < 254; button++) for (n = 0; n < 20; n++) {
      printf "b%d:", button; press(n ? button : 999, 5 * n); print ""
    }
    printf "longest:"
    for (n = 0; n < 65535; n++) pulse(n % 3 ? 500 : 1500)
    print ""
  }' > captures

"$PROGRAM" captures --out buttons --memory 65536 > report
test "$(grep -cE '19 of 20 +68 +4 ' report)" = 254
test "$(grep -c '^Rejected' report)" = 254
grep -qE 'longest +1 of 1 +65535 +0 +2 +32779 ' report

# The same file fits a memory of just its size, and not one that's a byte smaller.
size=$(($(wc -c < buttons)))
"$PROGRAM" captures --out exact --memory "$size" > report
cmp buttons exact
code=0
"$PROGRAM" captures --out small --memory "$((size - 1))" 2> error || code=$?
test "$code" = 1
test ! -e small
