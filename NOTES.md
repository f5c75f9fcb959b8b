# Notes

## Open questions

- **Is a half-typed command line a splice?** The host can't know where an arbitrary program's
  "line" ends, and waiting for Enter forever would let one person keep the keyboard. So a handover
  waits longer in the middle of a line, but not without end. The line is then left as it is, since
  a Ctrl-U or Ctrl-C of ours could do harm, and the next holder is warned.
- **Does a newcomer go ahead of people who were already waiting?** Yes, if they've had a turn.
  "Everyone waiting gets a turn before anyone gets a second" is read strictly, so the next turn goes
  to whoever has gone longest without one.

## Rules that must always hold

1. Only the keys of the person who holds the keyboard reach the program.
2. Keys from a turn that has ended never reach the program, even if I hold the keyboard again.
3. My paste or special key reaches the program whole or not at all, with nobody's keys inside it.
4. While I'm waiting, nobody gets a second turn before I get one.
5. If my connection drops and I'm back within the grace period, I still have my turn or my place.
   If I'm not, the others carry on without me.
6. Every input that reaches the program is in the log, under the name of the person who typed it.
7. Watching and pointing never type anything, and a stuck watcher never holds up the others.
