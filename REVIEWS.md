# Reviews

## 2027-01-07, at 28792fd
Two bugs, both in telling the opening from the repeat. I found none in `--tick` or in updates.

### Bugs, worst first
**1. A tap loses the end of its command, with no warning.** Give this line three times, with no
options. It has the timings of a Bang & Olufsen remote, whose bits are offs of 3, 6 and 9 ms, and whose
message ends with an off of 12 ms and a flash.

    a: 200 3000 200 6000 200 9200 200 12300 200

- Right: a tap sends all nine pulses. Every capture shows them, and NOTES.md's rule 7 is "If most of my
  captures show a button's command, a tap sends it."
- Seen: exit 0, `3 of 3`, opening 6, repeat 2, error 0.0%. Through legacy/expand.c, a tap sends only
  `200 3000 200 6000 200 9200`, and a hold goes on with `200 12300` for ever. NOTES.md excepts a repeat
  of two flashes, as meaning "still held", but nothing was held here, and they're part of the command.

With whole messages in those timings, 79 of 256 commands lose their end, with or without noise. Two
buttons can also get the same tap this way, again with no warning. Both of these send `200 3000 200 9200`:

    up: 200 3000 200 9200 200 12300 200
    down: 200 3000 200 9200 200 30000 200

**2. Two taps and a clean hold can have the hold rejected, and the wrong part repeated.** It happens
if a message ends with the same frame twice. Let M be

    2400 600 1200 600 600 25000 2400 600 600 600 1200 600 1200 25000 2400 600 600 600 1200 600 1200

and give the lines `a: M`, `a: M` and `a: M 90000 M 90000 M`, which is how README.md says to capture.

- Right: `3 of 3`, with all of M repeating. SPEC.md asks for "the part that repeats while held", and
  NOTES.md says that one held capture is enough to set it, if the others are taps that agree.
- Seen: exit 0, `2 of 3`, opening 14, repeat 8, and `Rejected line 3 (a): pulse 22 is 90000 us, and not
  about 25000.` A hold sends the first frame once and the second for ever, which the remote never does.
  NOTES.md lets a majority keep its repeat where the extra pulses are only a glitch, but this has none.

The same happens with bug 1's line as M, so holding the button for one capture of three doesn't avoid
bug 1. Three holds do.

### For the owner to decide
README.md or NOTES.md allows each of these. I saw each, and each could hurt.
- **`--tick` refuses ordinary captures that it could hold.** `a: 495 540 590 640 690` at `--tick 50`
  exits with 1, though each pulse is within 2% of a multiple. They share one length, and a length is
  never split. Of 200 NEC buttons with ons 50 us long, offs 50 us short and 65 us of jitter, 37 were
  refused at a step of 50. With 40 and 50 us, all 200 were refused at a step of 100. All of them pack
  without `--tick`. One refusal stops the whole file, so I'd decide this first.
- **A tap sends a frame once, even if every captured tap had it three times,** as Sony's do. A device
  that waits for the second or third then only answers a hold.
- **A band has no limit on its width.** `a: 444 480 525 570 611` is stored as five pulses of 526, with
  no warning. So noise between two of a remote's lengths can merge them.
- **A first frame that's near the repeating one merges with it.** With 444 in the first and 611 in the
  rest, every frame sends 532, with no warning.
- **Two cut-off captures and one whole hold** give `3 of 3`, and a tap that sends only the lead-in.
- **Two taps and a double press** give a button that repeats, with the pause between the presses.
- **Dish Network's command 0** has its one hold rejected among taps, and three holds are refused.
- **Bands that `--tick` merges are stored twice.** `a: 444 611 444` at `--tick 500` stores 500 and 500,
  and says that it's "to save room".
- **A line that isn't a capture can become a button, and renumber the later ones.** `frequency: 38000`
  does, and so does `# a: 900 900 900` if it's indented with a no-break space. The table shows them.
- **A capture can vanish into a comment.** `# : 900 900 900` does. So does a whole file that begins
  with a comment and ends its lines with a bare CR, and with `--base` that exits with 0.

### What I tried
- About 80,000 runs of random buttons, at tolerances from 5% to 90%, with and without `--tick`, against
  a separate reader of the file. I checked the rejected lines, the multiples and the warning for merged
  bands, and ran each that packed again with its lines shuffled, and with a byte too little memory.
- 256 commands in each of 12 remotes' timings, as noisy taps, holds and both. The timings are from
  memory, and no capture came from a real receiver.
- Odd values of `--tick`, the shortest and longest pulses, 255 and 256 buttons, 65,535 and 65,537
  pulses, and up to 300 very noisy captures of one button. The slowest took a second. I didn't repeat
  README.md's two slow cases.
- Odd names, comments, byte order marks, line endings and joined lines.
- A base that's cut at every byte, doubled, linked or piped in from the program itself. An `--out` that's
  a link, a folder, a pipe, a full disk or the captures file. Thirty updates of one file at once, of
  which three were saved and the rest exited with 3, so none was lost.

## 2027-01-07, a second review, at dd649ae
One new bug. The code hasn't changed, so the two above are still open.

### Bug
**3. Two taps and a hold can give a tap that has no command, with no warning.** These have Dish Network's
timings, with a command of two bits. One gap in the hold is 5,990 us and not 6,100, which is 2% of noise.
Give them with no options.

    a: 400 6100 400 1700 400 2800 400
    a: 400 6100 400 1700 400 2800 400
    a: 400 6100 400 1700 400 2800 400 5990 400 1700 400 2800 400 6100 400 1700 400 2800 400 6100 400 1700 400 2800 400

- Right: a tap sends the lead-in and the command, as it does if that gap is 6,000 or 6,100. All three
  captures show the whole command, and NOTES.md's rule 7 is "If most of my captures show a button's
  command, a tap sends it." README.md's limit on cut-off captures doesn't apply, since none is cut off.
- Seen: exit 0, `3 of 3`, opening 2, repeat 12, error 1.6%. Through legacy/expand.c, a tap sends only
  `400 6082`. A second button that's captured in the same way gets the same tap, also with no warning.

With whole 16-bit commands and taps of one frame, it hit 32 of 504 buttons at up to 2% of noise, and 80
at 3%. With taps of two frames it hit 5 at 3%, and with taps of four frames, none.

It also happens with no noise and no gap near 6 ms. Here a message is two frames, and the press begins
with a longer header. Let H be `4800 600 600 600 1200`, A be `2400 600 600 600 1200` and B be
`2400 600 1200 600 600`.

    a: H 25000 B
    a: H 25000 B
    a: H 25000 B 25000 A 25000 B 25000 A 25000 B

That gives `3 of 3` and 0.0%, and a tap sends H without B. Three taps or three holds both give a tap
with B. Pioneer's two-frame buttons lose their second frame too, in 9 of 255 with a jitter of 7%.
NOTES.md's rule that shorter captures "count as taps" allows all of this to the letter, but rule 7 doesn't.

### More on bug 1
It isn't only repeats of two flashes. Of its 79 commands, 7 get a repeat of three or four. Three captures
of this line give opening 10 and repeat 6, and a tap that stops after the second 9200:

    a: 200 3000 200 9200 200 3000 200 6000 200 9200 200 3000 200 6000 200 12300 200

### For the owner to decide
Nothing in SPEC.md, README.md or NOTES.md rules these out. I saw each, and each could hurt.
- **A second `--base` silently replaces the first.** `/dev/null --base a --base b --out a` looks like a
  merge, but exits with 0 and loses all of a's buttons. Forgetting `--base` loses them too.
- **No Dish Network button repeats if the receiver's offs are 150 us short,** since its gap is then under
  6 ms. README.md names only command 0. Of 504 buttons with three holds each, 309 were refused.
- **Whatever follows one tap can become the repeat.** Two lines of `a: 9000 4500 560` and one of
  `a: 9000 4500 560 40000 100 35000 110` give `3 of 3`, and a hold sends the stray flash for ever. If a
  finger rolls onto another button whose whole frame repeats, a hold sends that button's command.
- **A capture of the wrong button can be accepted, and averaged in.** With RC-MM's timings,
  `a: 167 445 167` and `a: 167 612 167` give `2 of 2`, and store 529, which is neither's.
- **A remote that sends a last frame on release never repeats,** as with Nokia's NRC17. One hold among
  taps is rejected, and holds that differ in length are refused, with advice to add more.
- **A whole tap is rejected beside two holds, if the repeating frame differs from the first,** as
  DirecTV's does. It "ends too soon", and the stored tap sends two frames where the remote's sent one.
- **An update can't add to a standard output that already has bytes.** `--base b --out /dev/stdout >> f`
  exits with 3 and "the path or the operation is invalid". It works without `--base`.
- **Under `ulimit -f 100`, the C sandbox fails,** and the run panics with 101, even for a tiny file.

### What I tried
- 3,000 buttons in each of 27 remotes' timings, against the signal that they were made from, with a
  wrong button, a glitch, a double press, a late start, a full buffer or stray flashes among the captures.
  Then two taps and a hold, with more noise. The timings are from memory, and no capture is a real one.
- 300,000 random buttons of a few similar frames, with lengths and gaps at the edges of the rules. None
  panicked, and the rejected lines and `new error` matched a separate reader of the file.
- 30,000 more through a release, against the program from before `--tick`: the file, report and exit code
  were the same. The old packer's columns matched a separate build of legacy/.
- 1,500 updates in place, of which 513 were killed or interrupted. Each left the old file or the new.
- Hard and dangling links, closed and appended streams, `-` as a file, repeated options, names with `,` or
  `=`, captures that aren't UTF-8, and a release that's run through a link or without its C part.
- Holds of a million pulses, and up to 250 noisy holds of one button, which each took under a second.
  README.md's slow cases are as it says: 200,001 nearly all equal pulses took 17 s, and 3,000 captures
  hadn't ended after 60 s. I don't expect a user to have either.
