# Notes

## Open questions
- **Is the tolerance a percentage or a time?** It's taken as a whole percentage of each captured
  pulse, since long gaps wander more than short flashes do. So "beyond twice the tolerance" means
  that two pulses differ by more than both of their allowances together, which is twice the
  percentage of their average.
- **What are the real controller's format and memory?** The spec gives neither. The format is the one
  in legacy/ircode.h, and the memory is 1,024 bytes unless `--memory` says otherwise.
- **Should a quick tap send the repeating part a least number of times?** Some Sony devices want three
  frames. The file has no such count, so that's left to how long the controller holds the button.

## Rules that must always hold
1. Every pulse that a button replays is within my tolerance of every capture that was accepted.
2. A replay begins with on, and on and off strictly alternate, however long I hold the button.
3. Two buttons whose pulses differ by more than twice my tolerance never get the same code.
4. The button file is never larger than the controller's memory.
5. A stray capture never decides a button's code: more than half of the captures have to agree, and
   I'm told of each one that was rejected.
6. If the packing fails, the button file that I had is still there, whole.
