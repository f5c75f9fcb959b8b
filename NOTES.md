# Notes

## Rules that must always hold

1. Only the keys of the person who holds the keyboard reach the program.
2. Keys from a turn that has ended never reach the program, even if I hold the keyboard again. A pass
   from that turn doesn't end my new one.
3. My paste or special key reaches the program whole or not at all, with nobody's keys inside it.
4. While I'm waiting, nobody gets a second turn before I get one.
5. If my connection drops and I'm back within the grace period, I still have my turn or my place.
   If I'm not, the others carry on without me. A drop buys me no extra time: my turn's clock runs
   while I'm away, so my turn can run out within the grace period.
6. Every input that reaches the program is in the log, under the name of the person who typed it.
7. Watching and pointing never type anything, and a stuck watcher never holds up the others.
8. Turns are given in the order that's shown after "next:". Somebody who joins may go in between.
9. Ordinary keys that I type in my turn all reach the program, however many arrive together. The one
   exception is the guard, which refuses them while somebody else's line is open.
10. If my link dies, however quietly, the others wait for me no longer than 15 seconds and the grace
    period, provided that my terminal has answered before.
11. While my link works, I'm never counted as dropped, however long I'm quiet.
12. Checking on my link never types anything into the program, and never changes or loses a key or a
    paste of mine.
13. Where the guard applies, nothing that I type is added to somebody else's open line, or runs it,
    unless I chose to continue it.
14. A kept line comes back only to its owner, exactly, at most once, and never runs by itself. No
    password that the log hides is ever kept.
15. If the guard refuses my keys, I'm told.
16. I never lose a turn for being idle while nobody is waiting, or sooner than `--idle` after my last
    key.
17. `--idle` never makes a turn longer, and without it no turn ends for idleness.
18. Ctrl-] s types only into a line whose text is known.
19. What I type at a stalled screen never reaches my own shell, if my terminal has answered before and
    I haven't detached.
20. A change of size never moves a pointer to other text.

Rules 11, 12, 14 and 19 each have a known limit:

- Rule 11 holds for a round trip and a stall of 4 s each. A link that takes over about 10 s to carry
  one screen, or a terminal that stops in the middle of a paste for that long and doesn't answer
  meanwhile, looks dead, so rule 10 wins.
- While a check's reply is owed, the bytes `Esc [1;1R` in a paste can't be told apart from it, and
  are taken out. Leaving them in would type the real reply whenever a terminal puts that in a paste.
- A password that's typed ahead of its prompt, inside `ssh` or at a prompt that shows stars looks like
  any other text. So it's logged, and it can be kept for its owner.
- A `ptk` that's sent a signal ends at once. A paste that stops for 5 s while its terminal still
  answers is taken to have ended, or one with no closing mark would keep me from my shell for good.

## Other rules

- Esc is sent after 50 ms of silence, or after 1 s in the last 2 s of a turn or of its overtime.
  Alt-[ and Alt-O are sent after 1 s, but in a turn's last 15 s and in overtime they wait for the
  next key, and hold up the handover as a paste does. So do `Esc [ [` and `Esc O` with digits. Any
  other part of a key always waits for the rest.
- If [ and a digit from 1 to 9 arrive together after an Esc that has been sent, they wait as Alt-[
  does, in case they're the rest of a special key.
- If the rest of a key comes after a silence has ended its front, and after the turn has ended, it's
  discarded, and the program has had just that Esc or Alt key. A paste that's cut there is still
  whole or discarded, but the Esc or Alt key has gone ahead of it.
- Esc and the keys right behind it are typed as they came, unless they spell one of xterm's special
  keys. So a special key with Meta or with no name, or rxvt's Shift or Ctrl with an arrow, is passed
  on unchanged, and rxvt's Alt with an arrow is Esc and that arrow. Ctrl-] opens the menu even right
  behind Esc, and Ctrl-C is a key of its own there too.
- The shared screen is as large as the smallest viewer has room for, from 20 by 5 to 1,000 by 1,000,
  with 2,000 lines of scrollback.
- A change of width clears the pointers, and so does any change of size on the alternate screen. After
  a change of height on the main screen, a pointer only shows while its line has the text that it had
  then, since a program such as `less -X` draws its lines in other places.
- If my pointer is cleared while I'm pointing, I'm told, and my keys still type nothing. An arrow
  starts again from the cursor, and Enter leaves nothing lit.
- The program sees an xterm-256color. It gets no mouse events, and a paste loses its control
  characters, apart from tabs and line breaks. Typed bytes that aren't UTF-8 are dropped, and so are
  the control characters U+0080 to U+009F.
- A program that has closed every handle to its terminal still gets keys, which wait until it opens
  the terminal again. What it then prints is shown.
- A paste is only known to be one if the terminal marks it, as nearly all do. An unmarked one counts
  as fast typing, so the end of overtime can cut it.
- A printable character is any but a control character, a line or paragraph separator, or a mark
  that changes the text's direction. So a paste with a tab or a line break leaves a line open and
  unknown. Backspace takes one code point off the known text, and the 4,000 are code points too.
- Ctrl-D, Ctrl-L and Ctrl-Z make an open line's text unknown. So does Ctrl-H, and so does Enter with
  Alt or right behind Esc.
- Where there's no guard, the warning is about the same open lines, and names whoever typed last.
- Of keys that arrive together at the guard, those ahead of a Ctrl-C are refused, and the rest go
  through. Ctrl-C is still refused while the log can't be written, by rule 6, and in the menu or while
  pointing it types nothing.
- If the guard refuses the front of one of xterm's special keys that a silence has cut, its rest is
  refused too, by rule 3.
- The Ctrl-E and Ctrl-U that set a line aside, and a line that's brought back, put off a handover as
  any typing inside a line does. Continuing a line doesn't.
- A line that had a hidden part stays unfit to keep until it closes, even if that part is erased or
  somebody continues it.
- Word that the guard refused my keys, or of why a choice was refused, outlasts my turn. The first
  stays until I press a key after it has been drawn, and is printed if I leave before then.
- Word that my line was set aside stays for my next turn, or until I bring a line back. If I'm away
  or still at a guard when that turn ends, I'm told again in the one after.
- A newcomer goes ahead of people who have had a turn, even if they were already waiting.
- A new turn starts at least half a second after the last key of the one before, so that one
  person's Esc and another's letter aren't read as an Alt key.
- Keys that a turn has admitted stay queued until the program reads them, even after that turn. If
  it stops reading and its terminal fills up, Ctrl-C waits too, as on any terminal.
- Keys count for a turn only once the typist's terminal has confirmed showing it, which any window
  of 5 by 2 or more can do, whatever size it's said to have. A terminal that's said to be smaller,
  or has never answered such a query, isn't waited for. On one of those, a [ that's the next key
  after Esc counts for that Esc's turn.
- The rest of an F1 to F4 that a silence cuts after its Esc is typing, since it begins with O.
- Passing keeps you in the rotation, and is refused if no connected person is waiting.
- Somebody who's away ends nobody's turn, but still gets their own if it comes up. Detaching on
  purpose has no grace period.
- The idle count stops while the holder is away, or everyone who's waiting is, and then starts from
  nothing. It also starts again when the holder's link is back from a silence of over 7 s.
- A holder whose link is down isn't idle. Rules 5 and 10 decide how long the others wait, even if
  that's longer than `--idle`.
- When the idle count runs out, a terminal that has answered a query is asked another, and the turn
  only ends once it has replied with no key ahead of that. So a slow link adds its round trip, and
  one more for each reply that it has ever lost.
- Each part of a slow paste starts the idle count again. One that has stalled, or an unfinished key,
  holds the countdown at 0 for `--overtime`, and up to 2 s more. It's then discarded whole.
- A connection counts as dropped when its `ptk` ends, or when somebody in the rotation has sent
  nothing for 12 s from a terminal that has answered a query. Such a terminal is asked where its
  cursor is after every 2 s of silence, and any terminal is after every 4 KB that's drawn. A
  watcher's silence is never a drop.
- Somebody who's dropped for silence loses their pointer, doesn't limit the screen's size and isn't
  listed as watching. If their `ptk` then ends, that isn't logged, and their grace period runs on.
- Somebody whose link comes back after the grace period is shown why they're a watcher until they
  press Ctrl-] r or Ctrl-] w.
- While the terminal owes a reply to a check, Esc and Alt-[ wait for its next byte, since they may be
  that reply's front. That's a round trip at most, or up to 1 s more once a reply has been lost. A
  handover waits for them as it does for any unfinished key.
- On detaching, `ptk` waits up to 5 s for a reply that's owed, so that the shell doesn't get it.
- When it's ended from elsewhere, or loses its server, `ptk` leaves the session's screen and asks the
  terminal to confirm that, once a second. It discards all keys until then, even Ctrl-C, and waits up
  to 5 s for each reply that's still owed. A window under 5 by 2 has to be enlarged first.
- A name is one word of up to 20 characters, and is compared exactly. Attaching under a name that's
  in use takes over from the older connection.
- While the log can't be written, keys are refused and the typist is told. Other entries wait.
- The log is synced when the session ends, so a power cut can lose its last entries. A later session
  in the same folder adds to it, and numbers its turns from 1 again.
- A paste at a password prompt stays wholly out of the log, even if it has a command on a later
  line. Only its name and turn are logged.
- A watcher's stray keys are neither sent nor logged. Late keys are logged without their text.
- Stopping a session hangs up on its program, which is killed with its process group if it hasn't
  ended in 10 s. If it has, whatever it was running is left to end by itself. Meanwhile turns stand
  still, and nobody can attach or stop the session again.
- A session can't be hosted or attached from inside another, which PTK_SESSION marks.
- Exit codes are 0, 1 for a failure and 2 for a wrong command line. The shared program's own code is
  shown and logged, but isn't passed on.
