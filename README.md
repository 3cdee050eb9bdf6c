# irpack
Packs noisy captures of infrared remote buttons into the button file of a home controller. It rejects
stray captures, groups similar pulse lengths, and separates each button's opening burst from the part
that repeats while it's held. Then it replays its own file and the old C packer's through the old C
expander, and compares them.

## Running it
Build it with `stet release -o out/irpack`, which needs a C compiler. Keep the folder out/ together.

    $ out/irpack examples/living_room.txt --out /tmp/buttons.bin --tolerance 20 --memory 1024
    #  button     accepted  opening  repeat  lengths  new bytes  new error  old bytes  old error
    0  volume up    3 of 4       68       4        7         62       9.1%         62      14.3%
    1  mute         2 of 3       67       0        4         51       9.7%         51      15.3%
    2  tv power     3 of 3        0      26        4         30       8.6%         30      12.7%

    Rejected line 4 (volume up): pulse 36 is 1586 us, and not about 559.
    Rejected line 7 (mute): it ends too soon.
    Wrote 3 buttons in 144 of 1024 bytes. The old packer needs 144 bytes for 3.

Each line of the captures file is one press: a name, a colon, and pulses in microseconds that begin
with on and alternate, as in `power: +9000 -4500 +560`. The signs are optional, and a line that begins
with `#` is a comment. Capture each button at least three times, and hold it for at least one of them.

The tolerance is a percentage of each captured pulse, and the memory is in bytes. The values above are
the defaults. `#` is the button's number in the file, `opening` and `repeat` count pulses, and an error
is the furthest that any replayed pulse is from an accepted capture.

It exits with 1 if the captures are malformed or can't be packed, 2 for a wrong option or a file that
can't be read, and 3 if the button file or the report can't be written.

The old packer and expander are in legacy/, and legacy/ircode.h describes the file. They run in a
sandbox.

## What's proved
These are proved of the bytes that are saved, as read by a description of the format
(src/controller.stet):
- Every pulse of every accepted capture is replayed within the tolerance.
- A replay begins with on, and on and off strictly alternate, however long the button is held.
- If accepted captures of two buttons differ at some pulse by more than twice the tolerance, as a share
  of those two pulses' average, the buttons are replayed differently there.
- The file is never larger than the memory.

It's also proved that each of a button's captures is either accepted or listed as a stray, and that a
stray is never one that the code replays within the tolerance.

## What's checked on every run
- More than half of a button's captures are accepted, and one of them has every stored pulse.
- Before the file is saved, the real C expander replays each button, alternating and within the
  tolerance.

## What's only tested
Reading the captures and handing each button its own, finding the largest group of them that agree,
finding the repeating part, using as few lengths as possible, the report, the C code, and that a
failure or a power cut leaves the old file or the new one. The tests' captures are made up from the
NEC, Sony and JVC timings, and none came from a real receiver.
