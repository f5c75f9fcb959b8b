# Reviews

## 2027-01-07, at add7b1a

I ran the built program in tmux and on bare pseudo-terminals, sharing bash 5.2, vim and a recorder.

Nothing went wrong with: every ASCII key, alone and with Alt, 25 special keys and odd Unicode; pastes
of 2 to 4 MB; floods of output; 25 s of random escape sequences while viewers resized and pointed;
pointing after a change of width; `--idle` in a flood, at the guard, in the menu and on a slow link;
very long and malformed times; two hosts at once, one through a symbolic link; a restart after
`kill -9`; and a log that was moved away, or couldn't be written for a while.

### Bugs, worst first

**1. Setting a line aside in bash can run it, or leave it to be spliced.** In each case the program
is `bash --norc`, with its default keys. ann types and passes, and bob presses Ctrl-] s.

| ann types | bob then types | What happened |
|-|-|-|
| `echo ANN /usr/bin/`, Tab, Tab, so bash asks "Display all 1058 possibilities?" | `ln bob`, Enter | bash ran `echo ANN /usr/bin/ bob` |
| `echo one two`, Ctrl-A, Esc | `echo bob`, Enter | bash ran `echo bob one two` |
| `echo $(touch ran)`, Esc | nothing | The file `ran` was made |
| `touch ran`, Ctrl-X, with `EDITOR=true` | nothing | bash ran `touch ran` |

Right: ann's line is cleared without running, or else it stays guarded. Rule 13 says that nothing bob
types is added to her line, or runs it, unless he chose to continue it. README.md says that the keys
clear a line in a shell, and only warns of other programs and of vi's keys. Here the guard was lifted
with no warning, and in the third case the screen showed only an empty prompt.

**2. Keys are lost, with no notice, if `[` is the next key after an Esc that ended pointing or closed
the menu.** ann holds the keyboard in bash, presses Ctrl-] l and Esc, and waits 3 s. Then
`[ -d / ] && echo yes` and Enter arrive together, as over a lagging link or in an unmarked paste.

Right: bash gets all of it and prints `yes`, by rule 9. What happened: bash got `-d / ] && echo yes`,
and ran that. After Ctrl-], Esc and a wait of 10 s, `[x] done` arrived as `] done`.

Typed slowly, `[ -d x ]` all arrives there. But if bob then sets it aside, ann is told that it
"wasn't kept". It has only printable characters, so README.md says that it's kept, as it is if she
ends the pointing with `q`.

**3. If my window shrinks just as my turn begins, my first key or paste is discarded, however much
later it comes.** bob has had a turn before, at 100 by 30. His window shrinks to 80 by 24, and ann
passes to him before his pseudo-terminal has the new size, as over a slow or stalled link. (I held the
old size with `stty` until 0.5 s after the pass.) His screen says YOUR TURN. He pastes `echo pasted`
10 s later.

Right: the paste is typed, by rule 9, since he has held the keyboard and seen that for 10 s. What
happened: it was discarded, and under YOUR TURN he was told "You didn't have the keyboard, so that
wasn't typed." Typed a key at a time, `echo hi` reached bash as `cho hi`, and the second key took that
notice away.

### Gaps that could hurt, for the owner to decide

I saw each of these. All but the first are named in README.md or NOTES.md, at least in part.

- **Removing the session's folder strands the session.** After `rm -rf` of it, every key is refused,
  even Ctrl-C, and `ptk stop` says that no session is running. If somebody hosts there again, the old
  session takes keys once more, and both write to one log, each with its own "turn 1".
- **More passwords are logged than README.md lists.** One at an ordinary hidden prompt is logged in
  full if that's inside tmux or `script`, and so is one for `read -s -n 20`.
- **A command can run without being logged.** `secret`, Enter, `touch unlogged` and Enter, arriving
  together at `read -s`, made the file. The log only says that a password was typed.
- **A line can come back different from the one that was set aside.** ann quit `less -X` with `q`,
  typed `echo cafe`, a combining accent, Backspace and `x`, and saw `echo cafx`. Ctrl-] b brought back
  `qecho cafex`.
- **Two people's input can be spliced where there's no guard.** ann typed `echo ann \` and Enter, and
  bob's `echo bob` ran as the rest of her command, with no warning. In vim their keys made `annbob`.
- **A command that's typed ahead runs in the next person's turn.** ann typed `touch late` during
  `sleep 4`, and passed. It ran while bob held the keyboard, and his bar gave no warning.
- **The end of overtime cuts a slow paste that the terminal doesn't mark.** Of 20 lines, the program
  got the first 7, and then the last, in the paster's next turn.
- **Nobody can interrupt the program while the log can't be written,** since Ctrl-C is refused too.
- **A dead link holds up the others for longer than `--idle`.** With `--idle 5s`, bob waited 42 s,
  which is NOTES.md's open question. Without `--idle`, a frozen holder whose terminal has never
  answered wasn't dropped at all.

## 2027-01-07, at 228ddee

A second look at the same code, so the bugs above still stand. I ran the built program in tmux and on
bare pseudo-terminals, sharing bash, dash, less, vim, sqlite3 and a recorder.

Nothing went wrong with: five people who typed, pasted, passed, stalled, dropped and took over their
own names at random for 2 minutes (in 88 turns the log matched the program's input, and the order was
fair); windows from 0 by 0 to 65,535 wide or high; a late joiner's screen; pointing after `reset`,
`clear` or a scroll region; Ctrl-C in eight kinds of flood; a 20 MB paste; the program's environment,
signals and terminal modes; `nohup` jobs, and vim's unsaved work, after a stop; `ptk stop` and `ptk log`
from inside the session; a log cut inside a character; and odd folders and arguments.

### Bugs, worst first

Both make a pointer show the wrong line, with no warning. I found no new way to lose or mislog keys.

**1. In less or vim, a pointer moves to another line when the screen's height changes.** ann and bob
are at 100 by 40, in bash. She runs `seq 100`, and then `less f`, where f has `file line 1` to
`file line 199`. bob points at `file line 10`, and presses Enter. cat attaches at 100 by 34.

Right: the pointer stays on `file line 10`, which is still in the same row, as a pointer does on the
main screen. Or else it's cleared, as for a change of width. What happened: all three screens showed
`file line 4  < bob`, or `< you`, until cat left. In vim it moved to `file line 6`. It also moves if ann
shortens her own window. With cat at 100 by 24 it vanished, with no word that bob was pointing.

**2. If the width changes while I'm pointing, my pointer jumps to other text.** ann and bob are at 80
by 24. She runs `seq -f "L%g $(printf %060d 0)" 300`. bob presses Ctrl-] l, and Up four times, to reach
`L297`. Before he presses Enter, cat attaches at 60 by 24.

Right: NOTES.md says that a change of width clears the pointers, so his is cleared, or else stays on
`L297`. What happened: it was cleared for ann, but bob's view jumped back, with his pointer lit on
`L149`. His Enter then pointed everybody at `L149`.

**Another case of the first review's bug 1,** which isn't only in bash. In `dash`, ann types `echo ann `
and Ctrl-D, and passes. bob presses Ctrl-] s, and types `echo bob` and Enter. dash ran
`echo ann echo bob`.

### Gaps that could hurt, for the owner to decide

I saw each of these. README.md or NOTES.md names the first five, at least in part.

- **"Ctrl-C cancels" lifts the guard even where it cancels nothing.** In sqlite3 3.40, ann typed
  `delete from t ` and passed. bob pressed Ctrl-C, as the guard offers, and then `;` and Enter. The table
  was emptied. README.md warns that Ctrl-] s may not clear a line, but not that Ctrl-C may not.
- **Ctrl-J can leave a line in bash with no guard.** ann found `echo annword` with Ctrl-R, ended the
  search with Ctrl-J, and passed. bob's `echo bob ` and Enter ran `echo echo bob annword`, with no warning.
- **A full-screen program that's killed leaves the guard off at the shell.** After a SIGKILL of vim,
  `stty sane` and `clear`, bob was only warned of ann's line, and bash ran `echo annecho bob`.
- **With echo off, a shell without line editing logs no commands.** After `stty -echo; dash`, ann's and
  bob's commands ran, and each was logged only as "typed a password".
- **A frozen watcher keeps everyone's screen small.** One at 40 by 10 still held it to 40 by 8 after
  50 s, and was listed as watching.
- **Keys typed at a stalled screen can run in my own login shell.** ann's link stalled in her turn, and
  she typed `touch blind` and Enter. She attached again from another terminal. When the old link came
  back 8 s later, the shell that had started her first `ptk` ran the command, outside the log.
- **A line that I start just before my turn runs without its front.** bob typed
  `echo aaa; echo the rest of it` as his turn began, and bash ran ` echo the rest of it`. By then nothing
  on his screen said that keys had been dropped.
- **A line that's brought back can act at once.** At `read -n1 -p "Delete? "`, Ctrl-] b of `yarn build`
  answered `y`. Rule 14 says that a kept line never runs by itself.
- **A paste whose closing mark never comes locks its terminal.** Ctrl-C, Ctrl-] p and Ctrl-] d all did
  nothing for the 20 s that I waited, with no notice. I sent the opening mark by hand.
- **tmux defeats the check for a session inside a session, both ways.** A tmux server that was first
  started in a session made `ptk attach` say "already in a session" in a new tmux session of bob's, even
  after that `ptk` session had ended. And when ann attached the shared shell to the tmux that bob's
  `ptk` was in, the session showed itself, and shrank to 5 rows for everyone.
- **At 80 columns, five people don't fit in the bar.** In overtime, mohammed saw
  `next: christopher, priyank`, without his own place.
