# Reviews

## 2027-01-07, at 28792fd
Two bugs, both in telling the opening from the repeat. I found none in `--tick` or in updates.

### Bugs, worst first
**1. A tap loses the end of its command, with no warning.** Give this line three times, with no
options. It has the timings of a Bang & Olufsen remote, whose bits are offs of 3, 6 and 9 ms, and whose
message ends with an off of 12 ms and a flash.

    a: 200 3000 200 6000 200 9200 200 12300 200

- Right: a tap sends all nine pulses. Every capture shows them, and NOTES.md's rule 7 is "If most of my
  captures show a button's command, a tap sends it."
- Seen: exit 0, `3 of 3`, opening 6, repeat 2, error 0.0%. Through legacy/expand.c, a tap sends only
  `200 3000 200 6000 200 9200`, and a hold goes on with `200 12300` for ever. NOTES.md excepts a repeat
  of two flashes, as meaning "still held", but nothing was held here, and they're part of the command.

With whole messages in those timings, 79 of 256 commands lose their end, with or without noise. Two
buttons can also get the same tap this way, again with no warning. Both of these send `200 3000 200 9200`:

    up: 200 3000 200 9200 200 12300 200
    down: 200 3000 200 9200 200 30000 200

**2. Two taps and a clean hold can have the hold rejected, and the wrong part repeated.** It happens
if a message ends with the same frame twice. Let M be

    2400 600 1200 600 600 25000 2400 600 600 600 1200 600 1200 25000 2400 600 600 600 1200 600 1200

and give the lines `a: M`, `a: M` and `a: M 90000 M 90000 M`, which is how README.md says to capture.

- Right: `3 of 3`, with all of M repeating. SPEC.md asks for "the part that repeats while held", and
  NOTES.md says that one held capture is enough to set it, if the others are taps that agree.
- Seen: exit 0, `2 of 3`, opening 14, repeat 8, and `Rejected line 3 (a): pulse 22 is 90000 us, and not
  about 25000.` A hold sends the first frame once and the second for ever, which the remote never does.
  NOTES.md lets a majority keep its repeat where the extra pulses are only a glitch, but this has none.

The same happens with bug 1's line as M, so holding the button for one capture of three doesn't avoid
bug 1. Three holds do.

### For the owner to decide
README.md or NOTES.md allows each of these. I saw each, and each could hurt.
- **`--tick` refuses ordinary captures that it could hold.** `a: 495 540 590 640 690` at `--tick 50`
  exits with 1, though each pulse is within 2% of a multiple. They share one length, and a length is
  never split. Of 200 NEC buttons with ons 50 us long, offs 50 us short and 65 us of jitter, 37 were
  refused at a step of 50. With 40 and 50 us, all 200 were refused at a step of 100. All of them pack
  without `--tick`. One refusal stops the whole file, so I'd decide this first.
- **A tap sends a frame once, even if every captured tap had it three times,** as Sony's do. A device
  that waits for the second or third then only answers a hold.
- **A band has no limit on its width.** `a: 444 480 525 570 611` is stored as five pulses of 526, with
  no warning. So noise between two of a remote's lengths can merge them.
- **A first frame that's near the repeating one merges with it.** With 444 in the first and 611 in the
  rest, every frame sends 532, with no warning.
- **Two cut-off captures and one whole hold** give `3 of 3`, and a tap that sends only the lead-in.
- **Two taps and a double press** give a button that repeats, with the pause between the presses.
- **Dish Network's command 0** has its one hold rejected among taps, and three holds are refused.
- **Bands that `--tick` merges are stored twice.** `a: 444 611 444` at `--tick 500` stores 500 and 500,
  and says that it's "to save room".
- **A line that isn't a capture can become a button, and renumber the later ones.** `frequency: 38000`
  does, and so does `# a: 900 900 900` if it's indented with a no-break space. The table shows them.
- **A capture can vanish into a comment.** `# : 900 900 900` does. So does a whole file that begins
  with a comment and ends its lines with a bare CR, and with `--base` that exits with 0.

### What I tried
- About 80,000 runs of random buttons, at tolerances from 5% to 90%, with and without `--tick`, against
  a separate reader of the file. I checked the rejected lines, the multiples and the warning for merged
  bands, and ran each that packed again with its lines shuffled, and with a byte too little memory.
- 256 commands in each of 12 remotes' timings, as noisy taps, holds and both. The timings are from
  memory, and no capture came from a real receiver.
- Odd values of `--tick`, the shortest and longest pulses, 255 and 256 buttons, 65,535 and 65,537
  pulses, and up to 300 very noisy captures of one button. The slowest took a second. I didn't repeat
  README.md's two slow cases.
- Odd names, comments, byte order marks, line endings and joined lines.
- A base that's cut at every byte, doubled, linked or piped in from the program itself. An `--out` that's
  a link, a folder, a pipe, a full disk or the captures file. Thirty updates of one file at once, of
  which three were saved and the rest exited with 3, so none was lost.
