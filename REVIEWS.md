# Reviews

## 2027-01-07, at add7b1a

I ran the built program in tmux and on bare pseudo-terminals, sharing bash 5.2, vim and a recorder.

Nothing went wrong with: every ASCII key, alone and with Alt, 25 special keys and odd Unicode; pastes
of 2 to 4 MB; floods of output; 25 s of random escape sequences while viewers resized and pointed;
pointing after a change of width; `--idle` in a flood, at the guard, in the menu and on a slow link;
very long and malformed times; two hosts at once, one through a symbolic link; a restart after
`kill -9`; and a log that was moved away, or couldn't be written for a while.

### Bugs, worst first

**1. Setting a line aside in bash can run it, or leave it to be spliced.** In each case the program
is `bash --norc`, with its default keys. ann types and passes, and bob presses Ctrl-] s.

| ann types | bob then types | What happened |
|-|-|-|
| `echo ANN /usr/bin/`, Tab, Tab, so bash asks "Display all 1058 possibilities?" | `ln bob`, Enter | bash ran `echo ANN /usr/bin/ bob` |
| `echo one two`, Ctrl-A, Esc | `echo bob`, Enter | bash ran `echo bob one two` |
| `echo $(touch ran)`, Esc | nothing | The file `ran` was made |
| `touch ran`, Ctrl-X, with `EDITOR=true` | nothing | bash ran `touch ran` |

Right: ann's line is cleared without running, or else it stays guarded. Rule 13 says that nothing bob
types is added to her line, or runs it, unless he chose to continue it. README.md says that the keys
clear a line in a shell, and only warns of other programs and of vi's keys. Here the guard was lifted
with no warning, and in the third case the screen showed only an empty prompt.

**2. Keys are lost, with no notice, if `[` is the next key after an Esc that ended pointing or closed
the menu.** ann holds the keyboard in bash, presses Ctrl-] l and Esc, and waits 3 s. Then
`[ -d / ] && echo yes` and Enter arrive together, as over a lagging link or in an unmarked paste.

Right: bash gets all of it and prints `yes`, by rule 9. What happened: bash got `-d / ] && echo yes`,
and ran that. After Ctrl-], Esc and a wait of 10 s, `[x] done` arrived as `] done`.

Typed slowly, `[ -d x ]` all arrives there. But if bob then sets it aside, ann is told that it
"wasn't kept". It has only printable characters, so README.md says that it's kept, as it is if she
ends the pointing with `q`.

**3. If my window shrinks just as my turn begins, my first key or paste is discarded, however much
later it comes.** bob has had a turn before, at 100 by 30. His window shrinks to 80 by 24, and ann
passes to him before his pseudo-terminal has the new size, as over a slow or stalled link. (I held the
old size with `stty` until 0.5 s after the pass.) His screen says YOUR TURN. He pastes `echo pasted`
10 s later.

Right: the paste is typed, by rule 9, since he has held the keyboard and seen that for 10 s. What
happened: it was discarded, and under YOUR TURN he was told "You didn't have the keyboard, so that
wasn't typed." Typed a key at a time, `echo hi` reached bash as `cho hi`, and the second key took that
notice away.

### Gaps that could hurt, for the owner to decide

I saw each of these. All but the first are named in README.md or NOTES.md, at least in part.

- **Removing the session's folder strands the session.** After `rm -rf` of it, every key is refused,
  even Ctrl-C, and `ptk stop` says that no session is running. If somebody hosts there again, the old
  session takes keys once more, and both write to one log, each with its own "turn 1".
- **More passwords are logged than README.md lists.** One at an ordinary hidden prompt is logged in
  full if that's inside tmux or `script`, and so is one for `read -s -n 20`.
- **A command can run without being logged.** `secret`, Enter, `touch unlogged` and Enter, arriving
  together at `read -s`, made the file. The log only says that a password was typed.
- **A line can come back different from the one that was set aside.** ann quit `less -X` with `q`,
  typed `echo cafe`, a combining accent, Backspace and `x`, and saw `echo cafx`. Ctrl-] b brought back
  `qecho cafex`.
- **Two people's input can be spliced where there's no guard.** ann typed `echo ann \` and Enter, and
  bob's `echo bob` ran as the rest of her command, with no warning. In vim their keys made `annbob`.
- **A command that's typed ahead runs in the next person's turn.** ann typed `touch late` during
  `sleep 4`, and passed. It ran while bob held the keyboard, and his bar gave no warning.
- **The end of overtime cuts a slow paste that the terminal doesn't mark.** Of 20 lines, the program
  got the first 7, and then the last, in the paster's next turn.
- **Nobody can interrupt the program while the log can't be written,** since Ctrl-C is refused too.
- **A dead link holds up the others for longer than `--idle`.** With `--idle 5s`, bob waited 42 s,
  which is NOTES.md's open question. Without `--idle`, a frozen holder whose terminal has never
  answered wasn't dropped at all.
