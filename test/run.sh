#!/bin/sh
# Runs the built program, $PROGRAM, on real files. It starts in an empty folder.
set -eu

printf 'power: +9100 -540 +1660\npower: +8900 -580 +1720\n' > captures
"$PROGRAM" captures --out buttons > report
test "$(od -An -v -tx1 buttons | tr -d ' \n')" = 01030003000000023000069a0023282010
grep -qF 'Wrote 1 button in 17 of 1024 bytes.' report

# A file that's too large isn't written.
code=0
"$PROGRAM" captures --out small --memory 16 2> error || code=$?
test "$code" = 1
test ! -e small
grep -qF 'needs 17 bytes' error

# If the button file goes to standard output, by any name, the report goes to standard error.
for out in /dev/stdout /dev/fd/1; do
  "$PROGRAM" captures --out "$out" --memory 17 2> report | cat > piped
  cmp buttons piped
  grep -qF 'Wrote 1 button in 17 of 17 bytes.' report
done

for out in /dev/stdout redirected; do
  "$PROGRAM" captures --out "$out" --memory 17 2> report > redirected
  cmp buttons redirected
  grep -qF 'Wrote 1 button in 17 of 17 bytes.' report
done

# So it does in an update, whose base may be a pipe.
cat buttons | "$PROGRAM" /dev/null --base /dev/stdin --out /dev/stdout 2> report | cat > piped
cmp buttons piped
"$PROGRAM" /dev/null --base buttons --out /dev/stdout 2> report > redirected
cmp buttons redirected

# An update in place goes through a link, which stays a link.
ln -s buttons link
"$PROGRAM" /dev/null --base link --out link --clear 0 > report
test -L link
test "$(od -An -v -tx1 buttons | tr -d ' \n')" = 01010001000000000100
