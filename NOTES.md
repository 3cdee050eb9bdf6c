# Notes

## Rules that must always hold
1. Every pulse that a button replays is within my tolerance of every capture that was accepted.
2. A replay begins with on, and on and off strictly alternate, however long I hold the button,
   and whatever bytes `--base` had.
3. Two buttons whose pulses differ by more than twice my tolerance never get the same code.
4. The button file, with its kept buttons and blanks, is never larger than the controller's memory.
5. More than half of my captures of a button agree with its code, and I'm told of each that doesn't.
6. If the run is refused, or the save fails, `--base` and `--out` are as they were. The one
   exception is a disk that fails just after the new file has taken the old one's place. An update
   then puts back what was there, and if that fails too, it says that `--out` may be the new file. A
   run without `--base`, or whose `--out` was an empty file, puts nothing back: it exits with 3, and
   the whole new file stays.
7. A tap leaves out nothing that most of my captures show and agree on, except further rounds of what
   it has sent, or a repeat of one or two flashes. Strays don't count toward what most of them show.
8. Lengths in different bands stay apart, unless I'm warned for that button, and keeping them apart
   never gets a file refused.
9. Every button of `--base` that I didn't replace or clear keeps its number and its exact bytes.
10. With `--tick`, every length of every captured button is a multiple of the step. A button is only
    refused for want of a multiple if some stored pulse has none, or it would need more than 16.

## Other rules
README.md explains the words, and has the rules that aren't here.

### Reading the captures
- Spaces may come before the `#` of a comment or of the keypad's `#:`. A `#:` line that's malformed is
  refused, and a button can't be called `#1`.
- A name ends at its line's last colon, so it may be `16:9`. If two numbers follow an earlier colon,
  the line is refused, since that's a capture that has run into a note or another line.
- Names that differ only in their spaces, in invisible characters or in how an accent is encoded are
  refused, and so is a name with a byte order mark. Names that differ in case are different buttons.
- A captures file with no captures is refused without `--base`.

### Finding one capture's opening and repeat
- A part repeats if it's whole frames, is heard twice, and goes on to the capture's end. The gap that
  closes it is at least half as long as any off in the capture's last round, so that a message of
  several frames isn't cut at a gap inside it.
- Of the splits that are allowed, the one that stores fewest pulses is taken, and then the one with
  the shorter repeat.

### Choosing the captures to accept
- The largest group of captures that agree is accepted, in whatever order the lines come. A group
  agrees if one code could replay them all, with the opening and repeat of one of them. A capture of a
  repeating button may stop anywhere after one tap, so one hold among taps is enough to set the repeat.
- Of two groups of the same size whose repeats differ in length, the one whose repeat is heard more
  times in a single capture wins, and no repeat counts as zero. Of the groups that none beats in that
  way, the one that stores fewest pulses wins.
- A majority that repeats keeps its opening and repeat against a larger group that would store
  more, if some capture fits both and has all that the larger group would store. The extra pulses
  would only be more rounds, with a glitch in them.
- README.md's guesses about holds and slips come before those three rules. They apply if more than half
  of all the captures agree, and each of those has the repeat by itself, which a tap of one frame hasn't.
  - A hold of the whole message sets the repeat even against a larger group, if a majority agrees with
    it. More than half of all the captures must have that message from start to end. If the hold is
    just one frame over and over, within the tolerance, that frame is still the repeat.
  - In telling a slip, frames are the same if one length suits each pair of pulses, whatever their gaps.
- Before a button is refused for want of a majority, each capture's split is also tried with the
  opening one round longer.
- A single capture is accepted as it is. A tie is refused, so a remote that flips a bit at each press,
  as RC-5 does, needs an odd number of captures, and the commoner form is stored.
- In the end, captures are judged by the lengths that are stored, so one that only the rounded lengths
  replay is accepted.

### Lengthening a tap
- Some remotes' opening is only a lead-in that every button shares. So it gets as much of the first
  round as a majority of all the button's captures agree on and reach, with the off that follows. The
  repeat keeps its length, and goes on from there.
  - Nothing is added if the repeat is only one or two flashes, like NEC's "still held", or if the opening
    already ends with a round, to within twice the tolerance. That's asked again once the bands are
    apart, and again after rounding.
  - That majority is accepted, even if it needs another opening and repeat, or shorter captures would
    make another group larger. The shorter ones are strays that end too soon.
  - If rounding calls for more, and the opening has already taken in more than one round, those lengths
    can't be rounded.

### Choosing the lengths
- Each stored pulse has the average of the accepted pulses that it replays, so a round that was added to
  the opening has averages of its own. Bands take ons and offs together, whatever the tolerance.
- Each band gets as few lengths as the tolerance allows, each as near to its group's average as it
  can be. If a shorter band already has that length, it takes the nearest one that's free.
- A button that shares lengths is grouped as if it were all one band, and gets the warning.
  - It does so if its bands would need more than 16 lengths or multiples, can't be rounded, would leave a
    band only a length that another has, or would put the round in a tap more than twice the tolerance
    from the repeat.
  - While the file won't fit, captured buttons do so one at a time, highest number first. One is skipped
    if that wouldn't shrink it, or if its shared lengths can't be rounded. A refusal gives the size after
    all of that.
  - If shared lengths would take more than 16 multiples, the button gets as few as the tolerance allows.
  - It's refused if the largest group needs more than 16 lengths even when they're shared, and no smaller
    majority is tried. So it is if neither its bands nor its shared lengths can be rounded.
- A length is never rounded to 0, and no accepted capture is given up to make a multiple fit. If a length
  is split, a stored pulse that both multiples suit takes the one nearer to its own average, and halfway
  goes up.
- A button holds 65,535 stored pulses, each of up to 16,777,215 us.

### Options and updates
- `--out` can't be the captures file.
- A second `--base` is refused even if it names the same file. Of a repeated `--out`, `--tolerance`,
  `--memory` or `--tick`, the last counts.
- The NAME of `--replace` has to match exactly, and isn't trimmed.
- A kept button only has to be playable. It may have what this packer never writes, such as an odd
  opening before a repeat, an unused length of 0, padding that isn't 0 or over 65,535 pulses in all.
- A `--base` of the one byte 00 has no buttons, and isn't damaged. One that ends too soon or too late
  is damaged, whatever is replaced or cleared.

### The report and the messages
- A malformed line of captures is reported before a wrong N or NAME or a damaged `--base`, and those
  before a button that can't be learned. If one button is refused, nothing is written.
- A refusal for want of a majority says how many captures agree. Above 32 captures it only says that no
  more than half do.
- Rejected lines come first, then the warnings of shared lengths, and then the other warnings. Each
  kind is listed by the buttons' new numbers, and so are refused buttons.
- Buttons that can't be told apart at the tolerance get a warning, and are still written. That includes
  two that differ only in how many times they repeat.
- A kept button gets that warning if one press of it could give each accepted capture of a captured one.
  Its last off doesn't count if it doesn't repeat, and a blank is never named.
- The old packer takes one capture, so it's given the longest accepted one, with the same tolerance.
  Its file is only measured, and never saved.
