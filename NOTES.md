# Notes

## Open questions
- **Do strays count toward what "most of my captures show and agree on"?** They don't. Take a hold, a
  hold that's rejected for a late glitch, and a capture of just the lead-in. Both holds show the
  command, but a tap that sent it would leave only one capture accepted, against rule 5. So the tap is
  the lead-in, and the report names the stray. The other choice is to refuse the button.

## Rules that must always hold
1. Every pulse that a button replays is within my tolerance of every capture that was accepted.
2. A replay begins with on, and on and off strictly alternate, however long I hold the button,
   and whatever bytes `--base` had.
3. Two buttons whose pulses differ by more than twice my tolerance never get the same code.
4. The button file, with its kept buttons and blanks, is never larger than the controller's memory.
5. More than half of my captures of a button agree with its code, and I'm told of each that doesn't.
6. If the run is refused, or the save fails, `--base` and `--out` are as they were. The one
   exception is a disk that fails just after the new file has taken the old one's place. An update
   then puts back what was there, and if that fails too, it says that `--out` may be the new file. A
   run without `--base`, or whose `--out` was an empty file, puts nothing back: it exits with 3, and
   the whole new file stays.
7. A tap leaves out nothing that most of my captures show and agree on, except further rounds of what
   it has sent, or a repeat of one or two flashes.
8. Lengths in different bands stay apart, unless I'm warned for that button.
9. Keeping them apart never gets a file refused.
10. Every button of `--base` that I didn't replace or clear keeps its number and its exact bytes.
11. In a file that's written with `--tick`, every length of every captured button is a multiple of
    the step.
12. Without `--tick`, nothing is rounded: the file and the report are those of the lengths as learned.
13. `--tick` refuses a button for want of a multiple only if some stored pulse has none, or it would
    need more than 16.

## Other rules
- The tolerance is a whole percentage. Two pulses differ "beyond twice the tolerance" if they differ
  by more than twice that percentage of their average.
- Buttons that differ only in how many times they repeat may get the same code, with a warning. A
  different number of pulses does count as a difference if either button doesn't repeat.
- The file has no least number of rounds for a tap. That's left to how long the controller holds it.
- A captured button takes the number that `--replace` gives it. The others follow the last button of
  `--base`, or start at 0, in the order that they're first named. If one is refused, nothing is written.
- A second `--base` is refused even if it names the same file. Of a repeated `--out`, `--tolerance`,
  `--memory` or `--tick`, the last counts.
- The NAME of `--replace` has to match exactly, and isn't trimmed.
- A kept button only has to be playable. It may have what this packer never writes, such as an odd
  opening before a repeat, an unused length of 0, padding that isn't 0 or over 65,535 pulses in all.
- A `--base` of the one byte 00 has no buttons, and isn't damaged. One that ends too soon or too late
  is damaged, whatever is replaced or cleared.
- A malformed line of captures is reported before a wrong N or NAME or a damaged `--base`, and those
  before a button that can't be learned.
- With `--base`, a run whose `--out` is changed meanwhile writes nothing, and exits with 3.
- Rejected lines, each kind of warning and refused buttons are listed by their new numbers.
- A kept button replays a capture if one press of it could give that capture, as for any other button.
  Its last off doesn't count, if it has one and doesn't repeat, since a capture's is always dropped.
- A blank stands for no button, so it's never named in the warning that a button is stored twice.
- A line that begins with `#:`, after any spaces, is a capture, and is refused if it's malformed. Any
  other line that begins with `#` is a comment, so a button can't be called `#1`.
- A name ends at its line's last colon, so it may be `16:9`. If two numbers follow an earlier colon,
  the line is refused, since that's a capture that has run into a note or another line.
- Names that differ only in their spaces, in invisible characters or in how an accent is encoded are
  refused, and so is a name with a byte order mark. Names that differ in case are different buttons.
- The largest group of captures that agree is accepted, in whatever order the lines come. A group
  agrees if one code could replay them all, with the opening and repeat of one of them.
- Of two groups of the same size whose repeats differ in length, the one whose repeat is heard more
  times in a single capture wins, and no repeat counts as zero. Of the groups that none beats in that
  way, the one that stores fewest pulses wins.
- A majority that repeats keeps its opening and repeat against a larger group that would store
  more, if some capture fits both and has all that the larger group would store. The extra pulses
  would only be more rounds, with a glitch in them.
- Most captures "agree on a repeat of their own" if more than half of all agree, and each of those has
  that repeat by itself. Taps that have a frame only once don't count. Then two rules come first:
  - A capture that has their whole message three times, with a longer pause between than any off of
    theirs, is a hold, and sets the repeat, even against a larger group. Their whole message is one that
    more than half of all captures have from start to end, and a majority has to agree with the hold.
    Twice is a double press. If the hold is just one frame over and over, within the tolerance, that
    frame is still the repeat.
  - A capture that goes on to repeat only frames that none of them has is a stray, unless that repeat is
    exactly two flashes. Frames are the same if one length suits each pair of pulses, whatever their gaps.
- Before a button is refused for want of a majority, each capture's split is also tried with the
  opening one round longer.
- A refusal says how many captures agree. Above 32 captures it only says that no more than half do.
- A single capture is accepted as it is. A tie is refused, so a remote that flips a bit at each press,
  as RC-5 does, needs an odd number of captures, and the commoner form is stored.
- A capture's last pulse is dropped if it's off, since that's only the receiver's wait.
- A gap is an off of at least 6 ms, and at least three times the capture's shortest off. So Dish
  Network's command 0 doesn't repeat, and holds of it that differ in length are refused.
- A part repeats if it's whole frames, is heard twice, and goes on to the capture's end. One held
  capture is enough to set it, if the others are taps that agree with its opening.
- In a capture that ends with a gap and then a single flash, a part has to be heard three whole times,
  less the last gap.
- The gap that closes a repeating part is at least half as long as any off in the capture's last
  round, so that a message of several frames isn't cut at a gap inside it.
- Of the splits that those rules allow, the one that stores fewest pulses is taken, and then the one
  with the shorter repeat.
- A tap sends only the opening, which on some remotes is a lead-in that every button shares. So the
  first round is added to the opening, unless the opening already ends with it, or it's only two
  flashes, like NEC's "still held".
- Twice the tolerance, and not the bands, decides whether an opening already ends with a round.
- Adding it takes a majority of all the button's captures that agree and reach the end of the first
  round, less its gap. It's then accepted, even if it needs another shape or shorter captures would
  make another group larger, and the shorter ones are strays that end too soon.
- With no such majority, as much of the round is added as one has, with the off that follows, by the
  same rules. The repeat keeps its length, and goes on from there.
- A capture of a repeating button may stop anywhere after one tap. Captures of a button that doesn't
  repeat have to have the same number of pulses.
- Each stored pulse has the average of the accepted pulses that it replays. A button's averages are
  sorted, ons and offs together, and a band begins at each that's more than 10% above the one before,
  whatever the tolerance. A round that has joined the opening has averages of its own.
- Each band gets as few lengths as the tolerance allows, each as near to its group's average as it
  can be. If a shorter band already has that length, it takes the nearest one that's free.
- A button that would need more than 16 lengths that way shares lengths: it's grouped as if it were
  all one band. It gets a warning, after the rejected lines and before the other warnings.
- A button also shares lengths, with that warning, if the tolerance leaves a band only a length that
  another has, or if bands would put the round in a tap more than twice the tolerance from the repeat.
- While the file won't fit, captured buttons share lengths too, with the same warning, one at a time
  and highest number first. One that this wouldn't shrink is skipped. A refusal gives the size after
  all of that.
- If the largest group needs more than 16 lengths even when they're shared, the button is refused,
  and no smaller majority is tried.
- With `--tick`, a button is learned as without it, and then each length becomes the nearest multiple
  of the step that's within the tolerance of every accepted pulse that it replays. Halfway goes up. It's
  never 0, or more than the format holds. Kept buttons, blanks and the old packer aren't rounded.
- No accepted capture is given up to make a multiple fit. A length that no one multiple suits is split
  into the two on its sides, with no warning. A stored pulse that both suit takes the one nearer to its
  own average, and halfway goes up.
- A button whose bands can't be rounded, or would take more than 16 multiples, shares lengths, with that
  warning. If those would take more than 16 too, it gets as few multiples as the tolerance allows. One
  whose shared lengths can't be rounded keeps its bands, even if the file won't fit. It's refused if
  neither can be.
- A multiple is stored once. A button also gets that warning if two of its bands come to share one,
  whether or not they were split.
- Captures are accepted or rejected by the rounded lengths, so a stray that they replay is accepted.
- If rounding puts the round in a tap more than twice the tolerance from the repeat, a round is added
  to the opening, by the rules above. If it has taken in more than one, its lengths can't be rounded.
- Buttons that can't be told apart at the tolerance get a warning, and are still written.
- The format holds 255 buttons, each with 16 lengths and 65,535 stored pulses of up to 16,777,215 us.
- The old packer takes one capture, so it's given the longest accepted one, with the same tolerance.
  Its file is only measured, and never saved.
- `--out` can't be the captures file. A captures file with no captures is refused without `--base`.
