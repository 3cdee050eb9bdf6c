#!/bin/sh
# Runs the built program, $PROGRAM, on the largest playable base: 255 buttons, each with 16 lengths,
# an opening of 65,535 pulses and a repeat of 65,534. Every pulse is 500 us.
set -eu

{
  printf '\020\377\377\377\376'
  for _ in $(seq 16); do printf '\000\001\364'; done
  head -c 65535 /dev/zero
} > record
for _ in $(seq 253); do cat record; done > middle
{ printf '\377'; cat record middle record; } > base

# With nothing to change, it's listed and copied.
size=$(($(wc -c < base)))
"$PROGRAM" /dev/null --base base --out copy --memory "$size" > report
cmp base copy
test "$(grep -cE '\(kept\) +- +65535 +65534 +16 +65588 ' report)" = 255

# A capture that's as long as the kept buttons' openings replaces the last, in place.
awk 'BEGIN { printf "long:"; for (at = 0; at < 65535; at++) printf " 510"; print "" }' > captures
"$PROGRAM" captures --out alone --memory "$size" > report
"$PROGRAM" captures --base base --out base --clear 0 --replace 254=long --memory "$size" > report
{ printf '\377\001\000\001\000\000\000\000\001\000'; cat middle; tail -c +2 alone; } | cmp - base
test "$(grep '^Warning' report)" = "Warning: long can't be told from button 1 at this tolerance."

# A step rounds the captured button, here to 512 us, and none of the kept ones.
"$PROGRAM" captures --base base --out base --replace 254=long --memory "$size" --tick 16 > report
{
  printf '\377\001\000\001\000\000\000\000\001\000'
  cat middle
  printf '\001\377\377\000\000\000\002\000'
  head -c 32768 /dev/zero
} | cmp - base
