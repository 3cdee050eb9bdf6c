# irpack
irpack teaches a home controller the buttons of your infrared remotes. You record a few presses of
each button with a receiver, and irpack turns those noisy recordings into the small button file that
the controller replays from its memory.

It rejects recordings that disagree with the rest, stores similar times only once, and finds the part
of the signal that repeats while a button is held. It replaces an older packer that was written in C,
and its report compares the two, by replaying each one's file through the controller's old C expander.

## The words that it uses
- A **pulse** is a time for which the remote's light is on or off, in microseconds (us). An on is also
  called a **flash**.
- A **capture** is the recording of one press. A capture that's rejected is called a **stray**.
- A **frame** is a burst of pulses that ends at a **gap**. A gap is an off of at least 6 ms that's also
  at least three times the capture's shortest off.
- A button's **opening** is sent once, and then its **repeat** is sent over and over. Either may be
  empty. One sending of the repeat is a **round**.
- A **tap** is a short press. For a tap, the controller sends just the opening, or one round if there's
  no opening. A **hold** is a longer press, for which it goes on sending rounds.
- A **lead-in** is an opening that all of a remote's buttons share, so it doesn't have the **command**,
  which is the part that says which button was pressed.
- A button's **code** is what the file stores for it: up to 16 **lengths**, and for each pulse of the
  opening and the repeat, which of those lengths it has.
- The **tolerance** is how far a replayed pulse may be from a captured one, as a percentage of the
  captured one.
- A **band** is a set of a button's pulses that are about as long as each other. Their averages are
  sorted, and a new band begins at each step of more than 10%.

## Packing your buttons
Write your captures in a text file. Each line is one press: a name, a colon, and pulses that begin with
on and alternate, as in `power: +9000 -4500 +560`. The signs are optional, and a last off is dropped,
since it's only the receiver's wait. A line that begins with `#` is a comment, unless it begins with
`#:`, which is a keypad's `#` button. Capture each button at least three times, and hold it for at
least one of them.

From the top of this project, build the program, which needs Stet and a C compiler. It needs the other
files in out/, so keep that folder together.

    $ stet release -o out/irpack

Then give it the captures, and name the button file to write. This packs the three buttons in
examples/living_room.txt:

    $ out/irpack examples/living_room.txt --out /tmp/buttons.bin
    #  button     accepted  opening  repeat  lengths  new bytes  new error  old bytes  old error
    0  volume up    3 of 4       68       4        7         62       9.1%         62      14.3%
    1  mute         2 of 3       67       0        4         51       9.7%         51      15.3%
    2  tv power     3 of 3        0      26        4         30       8.6%         30      12.7%

    Rejected line 4 (volume up): pulse 36 is 1586 us, and not about 559.
    Rejected line 7 (mute): it ends too soon.
    Wrote 3 buttons in 144 of 1024 bytes. The old packer needs 144 bytes for 3.

/tmp/buttons.bin is now ready for the controller. In the report, `#` is the button's number in the
file, `accepted` counts captures, and `opening` and `repeat` count pulses. The `new` columns are this
packer's and the `old` ones are the C packer's. An error is the furthest that any replayed pulse is
from an accepted capture.

`--tolerance PERCENT` sets the tolerance, which is a whole number from 0 to 99, and is 20 by default.
`--memory BYTES` gives the size of the controller's memory, which is 1024 by default.

Lengths that the remote keeps apart are stored apart, so no two bands share a length. If a button
would need more than 16 lengths for that, or the file wouldn't fit, it gets as few as the tolerance
allows, and the report says `Warning: NAME shares lengths to save room.`

The report goes to standard output, or to standard error if `--out` is standard output.

The program exits with 1 if the captures are malformed or can't be packed. It exits with 2 for a wrong
option, a file that can't be read or a damaged `--base`, and with 3 if the button file or the report
can't be written.

The old packer and expander are in legacy/, and they run in a sandbox. legacy/ircode.h describes the
button file, and NOTES.md has the finer rules.

## Rounding to your timer's step
If the controller's timer counts in whole steps, give the step as `--tick US`, from 1 to 1,000. A
captured button is learned as usual, and then each length is stored as the nearest multiple. One that's
halfway goes up. The file still gives microseconds. The default is 1, which rounds nothing.

    $ echo 'lamp: 590 310 1180' > /tmp/lamp.txt
    $ out/irpack /tmp/lamp.txt --out /tmp/lamp.bin --tick 50
    #  button  accepted  opening  repeat  lengths  new bytes  new error  old bytes  old error
    0  lamp      1 of 1        3       0        3         16       3.3%         16       0.0%

    Wrote 1 button in 17 of 1024 bytes. The old packer needs 17 bytes for 1.

That stores 600, 300 and 1,200 us, and `new error` is theirs. The old packer's lengths aren't rounded,
and nor are the kept buttons and blanks of a `--base`.

The tolerance still holds. If the nearest multiple is too far from an accepted capture, or too long for
the format, the one on the other side is stored. If neither suits all of the length's pulses, it's split
into both, with no warning, so `420 460 500 545 590` at a step of 200 is stored as 400s and 600s. The
run exits with 1 if some stored pulse has no multiple at all, or the button would need more than 16.

Each multiple is stored once. If two of a button's bands come to share one, whether or not they were
split, it gets the warning that it shares lengths.

## Changing a file that you already have
- `--base OLD` starts from the button file OLD, from either packer. `--out` may be OLD. Files can't be
  merged, so a second `--base` is a wrong option.
- `--replace N=NAME` puts the captured button NAME at OLD's number N.
- `--clear N` makes that button a blank, which is one 1 us flash in nine bytes, until it's replaced.

The last two may be repeated. Other captured buttons follow OLD's last, and OLD's other buttons are
**kept**, with their numbers and their bytes.

First find the numbers. With no captures, this lists the file from above and leaves its bytes alone.
The file has no names, so keep your own note of which is which.

    $ out/irpack /dev/null --base /tmp/buttons.bin --out /tmp/buttons.bin
    #  button  accepted  opening  repeat  lengths  new bytes  new error  old bytes  old error
    0  (kept)         -       68       4        7         62          -          -          -
    1  (kept)         -       67       0        4         51          -          -          -
    2  (kept)         -        0      26        4         30          -          -          -

    Wrote 3 buttons in 144 of 1024 bytes.

Then capture just the buttons that are new. examples/update.txt has three presses each of `lamp` and
`new mute`. This replaces the old mute, clears the TV's button and adds the lamp:

    $ out/irpack examples/update.txt --base /tmp/buttons.bin --out /tmp/buttons.bin \
        --replace '1=new mute' --clear 2
    #  button    accepted  opening  repeat  lengths  new bytes  new error  old bytes  old error
    0  (kept)           -       68       4        7         62          -          -          -
    1  new mute    3 of 3        3       0        2         13       3.5%         13       3.5%
    2  (blank)          -        1       0        1          9          -          -          -
    3  lamp        3 of 3        3       0        2         13       3.5%         13       3.5%

    Wrote 4 buttons in 98 of 1024 bytes. The old packer needs 27 bytes for 2.

/tmp/buttons.bin is now ready for the controller, and the lamp is its number 3.

The memory and the limit of 255 buttons apply to the whole new file, and only captured buttons share
lengths to fit. The old packer's figures cover only those too. If a kept button already replays a
captured one, the report says `Warning: NAME can't be told from button N at this tolerance.`

OLD is refused as damaged if it has no bytes, ends before its last record does or goes on afterwards.
So it is if a button that would be kept is unplayable: the old expander refuses it, it sends a pulse
of 0 us, or on and off don't alternate while it's held. You can still replace or clear that button.

If something else changes `--out` during an update, the update writes nothing and exits with 3, and
you can run it again.

## Limits
- If the disk fails at the last step of a save, the run exits with 3, but `--out` may be the whole new
  file. An update puts the earlier button file back, or says that it couldn't.
- Under a small `ulimit -f`, the C sandbox fails, and the run exits with 101.
- Any line with a name, a colon and a number is a button, even `frequency: 38000`.
- Lengths in one band can merge, with no warning, such as 1,000 and 1,100 us. A band has no limit on
  its width, and a capture of the wrong button that's within the tolerance is averaged in.
- A tap sends a frame once, even if every captured tap had it three times, as Sony's do. The file has no
  least number of rounds, so a device that waits for more only answers a hold.
- If most captures are cut off in the first round, a tap stops where they do, even in the middle of a
  frame or just after a lead-in. Rejected captures don't count toward a longer tap.
- A capture that ends with a gap and then a single flash is taken to end with a stop bit, so a part only
  repeats in it if it's there three whole times. That's a guess, and can be wrong either way:
  - A command whose last bits come three times still loses its end. In Bang & Olufsen's timings, commands
    42 and 170 of the 256 do.
  - A hold of two rounds that ends that way, or is cut off one flash into its third, doesn't repeat. It
    may then be rejected, or leave no majority, so hold each button for longer.
- A double press on one line, among only taps that don't repeat, sets the repeat. So does one beside a
  hold that has its own repeat only twice.
- If most captures have a repeat of their own, as the frames B A A and A A A do, two guesses decide
  what a longer one is:
  - Their whole message three times, with longer pauses than any of theirs, is a hold, and the whole
    message repeats. So three quick presses on one line count as a hold. A real hold is missed, and
    usually rejected, if it has the message only twice, or if its pauses are no longer than theirs, or
    if the taps differ so much in length that no majority has the same message.
  - One that goes on to repeat only other frames is a slip onto another button, and is rejected. So is a
    real hold that does that, unless it repeats just two flashes. Then hold the button in most captures.
    A slip can still set the repeat if it repeats two flashes, or any frame within about twice the
    tolerance of one of theirs, or if the other captures have no repeat of their own.
- A first frame that's within twice the tolerance of the repeating one counts as a round of it. So if
  they differ only as RC-MM's 444 and 611 us do, a tap at 20% sends just the first.
- A remote that sends a last frame on release never repeats, nor does Dish Network's if its gap is heard
  as under 6 ms. Its command 0 never does, since its 6,100 us gap isn't three times its shortest off, of
  2,800. Holds of such a button that differ in length are refused.

The search for the largest group of captures is exact, and has no limit on its time. It's slowest when
the noise is about as wide as the tolerance. In trials of that, 500 captures of one button took 0.2 s
and 1,000 took 2 s, but 3,000 hadn't ended after 40 s. The search for a repeat is slow on a long run
of equal pulses: a capture of 65,535 took 6 s, and one of 200,000 took 50 s.

## What's proved
A rule that's proved holds for every input, and `stet prove` checks that. A rule that's only tested has
held for the inputs that `stet test --scripts` tries.

The rules below are proved of the bytes that are saved to `--out`, against what was read from the
captures file and OLD. The proofs read each file by a description of its own (src/controller.stet and
src/captures_file.stet), and the rules are in src/promises.stet, src/distinct.stet and
src/update_rules.stet.
- The file has OLD's numbers, if there's a `--base`, with each NAME of `--replace` at its N. Then it has
  a button for each other name, in the order that they're first named, and no others.
- Each button of OLD that isn't replaced or cleared has its old number and exactly its old bytes, and
  each that's cleared is a blank.
- Each capture is accepted if a tap or a hold of its saved button replays it, with every pulse within
  the tolerance. Otherwise it's a stray.
- A replay begins with on, and on and off strictly alternate, however long the button is held. That
  goes for every button, whatever bytes OLD had.
- A captured button's opening and repeating part are whole frames of an accepted capture. That capture
  has the repeating part twice, less the last off, or three times if it ends with a gap and a single
  flash. The opening may also take in any amount of that part, up to two rounds, and the repeat then
  goes on from there.
- If a captured button doesn't repeat, it has as many pulses as each accepted capture.
- If it does repeat, and most of its captures are accepted and longer than a tap, then a tap ends with
  one round of the repeating part, to within twice the tolerance and but for its last off. The one
  exception is a part that's only one or two flashes.
- Two buttons that are captured in the same run send different signals when they're held, if an
  accepted capture of one differs from one of the other:
  - at some pulse, by more than twice the tolerance, as a share of the two pulses' average;
  - by that much between any rounds of a repeating part, so also after the shorter capture has ended;
  - or in its number of pulses, if either button doesn't repeat.
- Every length of every captured button is a multiple of `--tick`.
- The file is never larger than the memory.

It's also proved that a run that's refused saves nothing, and that one that succeeds has saved the file.

These are each proved of one step, and only tested from end to end:
- OLD counts as whole just if it ends with its last record, and a button can be kept just if it's
  playable.
- A file is only left too large for the memory once every captured button is as small as its shared
  lengths make it, if it has any that can be rounded. That those are found, and are the fewest lengths
  unless `--tick` splits one, is only tested.
- If one multiple suits a whole length, the nearest such is found, and halfway goes up. A step of 1
  changes nothing.
- Rounding stores no multiple twice, and only says that a length has no multiple if one of the button's
  stored pulses has none.

The proofs stop there, and leave these out:
- They don't say that good captures are ever packed, or what the report prints.
- The saved repeat may not be the part that the remote repeats. A repeat may be missed, or the end of a
  command may be taken for one.
- A tap may not send the whole command, if that's only in a minority of the captures, in rejected ones
  or in a repeat of one or two flashes. Two buttons that differ only there can have the same tap.
- Two buttons may get the same code if they differ only in how many times they repeat, or if one of them
  is kept from OLD.

## What's checked on every run
- More than half of a button's captures are accepted.
- Before the file is saved, the real C expander replays each button with on and off in turn, and each
  captured one within the tolerance.

## What's only tested
- The group of captures which NOTES.md describes is found, and a button is only refused for want of a
  majority if it has none. That's compared with trying every group of up to eight captures, and with the
  same lines in another order.
- Beside captures that have a repeat of their own, a hold of the whole message sets the repeat, and a
  slip or a double press doesn't. That's also compared with trying every group.
- Glitches in a minority of holds don't change the opening or the repeat, if a good hold is at least as
  long as they are.
- The smallest opening and repeat are found, which is compared with trying every split. One hold among
  taps sets the repeat.
- Bands share no length unless there's a warning, and each has as few as it can. That's compared with
  bands that are worked out from the accepted captures, and with every set of small lengths.
- Buttons give up their bands last first, only until the file fits, and each with a warning.
- The lengths saved with `--tick` are the best multiples for those saved without it. A button is only
  refused for them if a stored pulse has none or no 16 would do, and merged bands get a warning. That's
  compared with trying every multiple.
- When some captures were cut off, the majority which has most of the first round is found and accepted.
- Malformed lines are refused, including joined lines and names that look the same, and the exit codes
  are as above.
- The report names every stray and why, warns of buttons that look alike or are stored twice, and stays
  out of the button file.
- A second `--base` is refused, and so are wrong uses of `--replace` and `--clear`. Every other update
  goes through.
- The C code packs and replays buttons, and reads the file as src/controller.stet says.
- A failure or a power cut during the save leaves the old file or the new one.
- An update whose save fails leaves the files as they were, and of two updates at once, neither undoes
  the other.

The tests' captures are made up, mostly from the NEC, Sony, JVC, Dish Network and Bang & Olufsen
timings, and none came from a real receiver.
