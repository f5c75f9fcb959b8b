# Notes

## Rules that must always hold

1. Only the keys of the person who holds the keyboard reach the program.
2. Keys from a turn that has ended never reach the program, even if I hold the keyboard again. A
   pass from that turn doesn't end my new one.
3. My paste or special key reaches the program whole or not at all, with nobody's keys inside it.
4. While I'm waiting, nobody gets a second turn before I get one.
5. If my connection drops and I'm back within the grace period, I still have my turn or my place.
   If I'm not, the others carry on without me. A drop buys me no extra time: my turn's clock runs
   while I'm away, so my turn can run out within the grace period.
6. Every input that reaches the program is in the log, under the name of the person who typed it.
7. Watching and pointing never type anything, and a stuck watcher never holds up the others.
8. Turns are given in the order that's shown after "next:". Somebody who joins may go in between.
9. Ordinary keys that I type in my turn all reach the program, however many arrive together. The one
   exception is the guard, which refuses them while somebody else's line is open.
10. If my link dies, however quietly, the others wait for me no longer than 15 seconds and the grace
    period, provided that my terminal has answered before.
11. While my link works, I'm never counted as dropped, however long I'm quiet.
12. Checking on my link never types anything into the program, and never changes or loses a key or a
    paste of mine.
13. Where the guard applies, nothing that I type is added to somebody else's open line, or runs it,
    unless I chose to continue it.
14. A kept line comes back only to its owner, exactly, at most once, and never runs by itself. No
    password that the log hides is ever kept.
15. If the guard refuses my keys, I'm told.
16. I never lose a turn for being idle while nobody is waiting, or sooner than `--idle` after my
    last key.
17. `--idle` never makes a turn longer, and without it no turn ends for idleness.
18. Ctrl-] s types only into a line whose text is known.
19. What I type at a stalled screen never reaches my own shell, if my terminal has answered before
    and I haven't detached.
20. A change of size never moves a pointer to other text.

README.md's limits say where these stop. Where a link is too slow for both rule 10 and rule 11, rule
10 wins.

## Other rules

### Turns

- A newcomer goes ahead of people who have had a turn, even if they were already waiting. Passing is
  refused if no connected person is waiting.
- A new turn starts at least half a second after the last key of the one before, so that one
  person's Esc and another's letter aren't read as an Alt key.
- Ctrl-J is followed by the shorter pause too. Shift-Enter, Ctrl-M and the like close a line, but
  get the longer pause on a terminal that tells them apart. So do setting a line aside and bringing
  one back. Continuing a line doesn't put off a handover.
- Keys count for a turn only once the typist's terminal has confirmed showing it, which any window
  of 5 by 2 or more can do, whatever size it's said to have. A terminal that's said to be smaller,
  or has never confirmed a turn, isn't waited for. On one of those, a [ that's the next key after
  Esc counts for that Esc's turn.
- The idle count stops while the holder is away, or everyone who's waiting is, and then starts from
  nothing. It also starts again at each part of a slow paste, and when the holder's link is back
  from a silence of over 7 s. When it runs out, a terminal that has answered a query has to answer
  another with no key ahead of that, which takes one more round trip for each reply that it has ever
  lost. A stalled paste or an unfinished key holds the countdown at 0 for `--overtime` and up to 2 s
  more, and is then discarded whole.

### Keys and pastes

- The front of a key waits for its rest, and holds up a handover as a paste does. A silence ends
  only these fronts:
  - Esc is sent after 50 ms, or after 1 s in the last 2 s of a turn or of its overtime.
  - Alt-[, Alt-O, `Esc [ [` and `Esc O` with digits are sent after 1 s, but in a turn's last 15 s
    and in overtime they wait for the next key. So do [ and a digit from 1 to 9 that arrive together
    after an Esc that has been sent.
  - While a reply to a link check is owed, Esc and Alt-[ also wait for the next byte, since they may
    be its front. That's a round trip at most, or up to 1 s more once a reply has been lost.
- Once a silence has ended a special key's front, its rest is discarded if the turn has ended, and
  refused if the guard refused that front. A paste that's cut there is still whole or discarded,
  though the Esc or Alt key has gone ahead of it. The rest of an F1 to F4 that's cut after its Esc
  is ordinary typing, since it begins with O.
- Esc and the keys right behind it are typed as they came, unless they spell one of xterm's special
  keys. So a special key with Meta or with no name, or rxvt's Shift or Ctrl with an arrow, is passed
  on unchanged, and rxvt's Alt with an arrow is Esc and that arrow. Ctrl-] opens the menu even right
  behind Esc, and Ctrl-C is a key of its own there too.
- The program sees an xterm-256color. It gets no mouse events or typed characters from U+0080 to
  U+009F, and a paste loses its control characters, apart from tabs and line breaks.
- Keys that a turn has admitted stay queued until the program reads them, even after that turn, and
  Ctrl-C waits too if its terminal has filled up. A program that has closed every handle to its
  terminal gets them when it opens that again, and what it then prints is shown.

### Half-typed lines

- A printable character is any but a control character, a line or paragraph separator, or a mark
  that changes the text's direction. So a paste with a tab or a line break leaves a line open and
  unknown. Ctrl-D, Ctrl-L, Ctrl-Z and Ctrl-H make an open line unknown, and so does Enter with Alt
  or right behind Esc. Backspace takes one code point off a known text, and the 4,000 are code
  points too.
- Of keys that arrive together at the guard, those ahead of a Ctrl-C are refused, and the rest go
  through. In the menu or while pointing, Ctrl-C types nothing.
- Where there's no guard, the warning names whoever typed last.
- A line that had a hidden part stays unfit to keep until it closes, even if that part is erased or
  somebody continues it.
- Word that the guard refused my keys, or of why a choice was refused, outlasts my turn. The first
  stays until I press a key after it has been drawn, and is printed if I leave before then.
- Word that my line was set aside stays for my next turn, or until I bring a line back. If I'm away
  or still at a guard when that turn ends, I'm told again in the one after.

### The screen and pointers

- The shared screen is as large as the smallest viewer has room for, from 20 by 5 to 1,000 by 1,000,
  with 2,000 lines of scrollback.
- A change of width clears the pointers, and so does any change of size on the alternate screen.
  After a change of height on the main screen, a pointer only shows while its line has the text that
  it had then, since a program such as `less -X` draws its lines in other places. If mine is cleared
  while I'm pointing, I'm told, and my keys still type nothing. An arrow then starts again from the
  cursor, and Enter leaves nothing lit.

### Connections

- A name is one word of up to 20 characters, and is compared exactly.
- A connection counts as dropped when its `ptk` ends, or when somebody in the rotation has sent
  nothing for 12 s from a terminal that has answered a query. Such a terminal is asked after every
  2 s of silence, and any terminal is after every 4 KB that's drawn. Detaching has no grace period.
- Somebody who has dropped ends nobody's turn, but still gets their own if it comes up. They lose
  their pointer, don't limit the screen's size and aren't listed as watching. If their `ptk` ends
  after a drop for silence, that isn't logged, and their grace period runs on. If their link comes
  back too late, they're shown why they're a watcher until they press Ctrl-] r or Ctrl-] w.
- As `ptk` leaves, it waits up to 5 s for replies that are owed, so that the shell doesn't get them.
  When it's ended from elsewhere, or loses its server, it first leaves the session's screen and asks
  the terminal to confirm that, once a second, and then gives each reply 5 s. It discards all keys
  until then, even Ctrl-C. A window under 5 by 2 has to be enlarged first.

### The log and the session

- While the log can't be written, a typist is told that their keys were refused, and other entries
  wait.
- A watcher's stray keys aren't logged. Late keys are logged without their text.
- The log is synced when the session ends, so a power cut can lose its last entries. A later session
  in the same folder adds to it, and numbers its turns from 1 again.
- A stopped program that has to be killed is killed with its process group. If it ends in time,
  whatever it was running is left to end by itself. Meanwhile turns stand still, and nobody can
  attach or stop the session again.
- PTK_SESSION marks a terminal as being inside a session.
- Exit codes are 0, 1 for a failure and 2 for a wrong command line. The shared program's own code is
  shown and logged, but isn't passed on.
