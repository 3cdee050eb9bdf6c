#!/bin/sh
# Runs the built program, $PROGRAM, at the format's limits: 255 buttons, and 65,535 pulses in one.
set -eu

# Each button has 20 noisy NEC presses, of which the first is a stray. The next two are at the two
# ends of the noise, so that no length is within 20% of both 1,690 and 2,250 us, except in b32, which
# has less noise. The noise comes from a generator of our own, so that it's the same on every run.
awk '
  function draw() { state = state * 16807 % 2147483647; return 2 * state / 2147483647 - 1 }
  function pulse(micros) {
    printf " %d", micros * (1 + (button == 32 ? 0.04 : 0.08) * (n == 1 ? -1 : n == 2 ? 1 : draw()))
  }
  function press(value, rounds,  bit) {
    pulse(9000); pulse(4500)
    for (bit = 0; bit < 32; bit++) { pulse(560); pulse(int(value / 2 ^ bit) % 2 ? 1690 : 560) }
    pulse(560); pulse(40000)
    while (rounds-- > 0) { pulse(9000); pulse(2250); pulse(560); pulse(96000) }
  }
  BEGIN {
    state = 1
    for (button = 0; button < 254; button++) for (n = 0; n < 20; n++) {
      printf "b%d:", button; press(n ? button : 999, 5 * n); print ""
    }
    printf "longest:"
    for (at = 0; at < 65535; at++) pulse(at % 3 ? 500 : 1500)
    print ""
  }' > captures

"$PROGRAM" captures --out buttons --memory 65536 > report
test "$(grep -cE '19 of 20 +68 +4 ' report)" = 254
test "$(grep -c '^Rejected' report)" = 254
grep -qE 'longest +1 of 1 +65535 +0 +2 +32779 ' report
test -z "$(grep '^Warning' report)"

# With a step, the same captures are accepted, and every length of every record is a multiple of it.
"$PROGRAM" captures --out rounded --memory 65536 --tick 26 > report
test "$(grep -cE '19 of 20 +68 +4 ' report)" = 254
od -An -v -tu1 rounded | awk '
  { for (field = 1; field <= NF; field++) byte[size++] = $field }
  function two(at) { return 256 * byte[at] + byte[at + 1] }
  END {
    for (start = 1; start < size; start = at + int((two(start + 1) + two(start + 3) + 1) / 2)) {
      records++
      for (at = start + 5; at < start + 5 + 3 * byte[start]; at += 3) {
        if ((65536 * byte[at] + two(at + 1)) % 26) exit 1
      }
    }
    exit records != 255
  }'

# The first file fits a memory of just its size.
size=$(($(wc -c < buttons)))
"$PROGRAM" captures --out exact --memory "$size" > report
cmp buttons exact

# With less, b32 shares a length, which saves three bytes. No other button can.
least=$((size - 3))
for memory in "$((size - 1))" "$least"; do
  "$PROGRAM" captures --out shared --memory "$memory" > report
  test "$(($(wc -c < shared)))" = "$least"
  test "$(grep '^Warning' report)" = 'Warning: b32 shares lengths to save room.'
done

# A memory that's a byte smaller than that is refused.
code=0
"$PROGRAM" captures --out small --memory "$((least - 1))" 2> error || code=$?
test "$code" = 1
test ! -e small
grep -qF "needs $least bytes" error
