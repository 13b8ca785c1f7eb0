# Reviews

## 2027-01-07, at 2afcd15

Two bugs, both at the prompt. None was found in the gains, the routing, `copy` or `undo`.

### Bugs, worst first

**1. Holding Ctrl-C to stop `gains` can end the session, and on a slow terminal lose the plan.**
- Input: on a pseudo-terminal with `TERM=xterm` and no FILE, paste a desk with a long table: a track
  routed to 30 subgroups, each of which feeds all the later ones and a main. Enter `gains`. After
  0.1 s, send Ctrl-C ten times, 33 ms apart, as a held key does, and read the terminal's output just
  once after each, as a terminal that's behind would.
- Right answer: the table stops and the prompt comes back, with the desk and all that could be
  undone. README.md says "Ctrl-C stops a long `gains` or `show`, and keeps your desk", and
  NOTES.md's rule 8 says that Ctrl-C never loses a plan, and that leaving prints the whole of it.
- What it did: in 6 runs of 40 it printed the plan and "mixbus: the question was interrupted", and
  was ended by SIGINT. I then added 96 tracks with sends to 32 auxes, for a plan of 3,108 lines, and
  read at 6 KB/s once it began to leave. Both runs that ended this way were cut off in the plan,
  after 1,770 and 1,578 lines, with no line to say so. The rest was lost.
- It depends on timing. One to three presses never did it, nor did a held key where the terminal
  kept up, as tmux did. 300 presses with no pause at an idle prompt ended it in 60 runs of 60.

**2. At the prompt, a line that isn't UTF-8 is carried out, with its names altered.**
- Input: at the prompt, type the bytes `add track Fl\xf6te` and Enter, as a Latin-1 terminal sends
  "Flöte". Then type `mute Fl\xfcte`, which is a different name.
- Right answer: both are refused with "the line isn't UTF-8", as they are in a script and on a dumb
  terminal. NOTES.md says "A line that isn't UTF-8 is refused, unless the bad bytes are all in its
  comment."
- What it did: it replied `added track Flte` and `Flte muted`, and saved both in the plan's file. In
  a bracketed paste, `add track Caf\xe9` added a track named `Caf` and U+FFFD.

### Gaps for the owner to decide
Each of these was seen, and is either documented or could be what's wanted.
- **An editor's save can be lost**, as README.md warns, though rule 13 says never. While a script
  was being piped into the plan, 22 of 300 saves by another program were overwritten. That's the
  worst case, since the planner is then saving all the time.
- **A plan that was cut short opens with no warning**, if its last line still reads as a command.
  `send Vox A -12 pre` cut to `send Vox A -1` opens as a post-fader send that's 11 dB louder. The
  planner's own saves are whole, so it takes a bad copy or download.
- **Comments can go missing or mislead.** `mixbus new.mix < old-script.txt` keeps none of the
  script's. Those in an opened plan all move to the top on the first save, away from the lines that
  they're about, and keep the old command's text after the setting has changed.
- **With no FILE, closing the terminal loses the plan.**
- **`yes # ok` doesn't answer the prompt's question**, though it does in a script. It asks again, so
  nothing is lost.
- **Some line breaks are read as spaces.** A paste of `add track Kick`, a vertical tab and
  `add main PA` is drawn as two lines, but adds the tracks Kick, add, main and PA. A plan whose
  lines end in CR alone is one line too, and opens as an empty desk if it begins with a comment.
- **A tab in a paste is the Tab key**, on a terminal with no bracketed paste. So
  `add track Kick<Tab>Vox<Tab># lead singer` added `KickVox#`, `lead` and `singer`.

### What was tried
- 2,000 random scripts of 250 commands against a model written from the documents, a quarter of them
  with a file. Every reply, gain, path, refused line, exit code and saved plan agreed.
- Levels at and past their limits and in odd spellings, and names that look like commands, levels,
  comments or each other, in several alphabets.
- Plans reached by symbolic, dangling and hard links, with a byte-order mark, CR LF or UTF-16, in a
  missing folder, and piped into themselves. Output that's closed or full.
- The prompt, in tmux and on a pseudo-terminal: Tab, ticking with a filter, ticks that make a loop,
  Ctrl-Z, an 8 by 2 window, control characters in comments, and pastes of 8,000 lines.
- Size: piping 8,450 changes into a file takes 7 s, and 19,802 take 27 s. A plan with a chain of
  20,000 buses opens in 7 s.
- Not tried: a disk that fails, or a file that the user may not write.

## 2027-01-07, a second look, at b46c918

The code is the same as above, so those two bugs are still open. This review looked where that one
didn't: failing disks, a prompt whose output is redirected, and unusual pastes. It found two more
bugs, both with Ctrl-C, and none in saving.

Both use the long table of the first review's bug 1: a track T routed to 30 subgroups, each of which
feeds all the later ones and a main.

### Bugs, worst first

**3. With the session logged by `tee`, one Ctrl-C in `gains` loses the plan, with no warning.**
- Input: in a terminal, run `mixbus | tee log` with no FILE. Paste the desk, enter `gains`, and
  press Ctrl-C once while it prints. Enter `add aux X` and `show`, and leave by Ctrl-D.
- Right answer: the plan can still be had. Rule 8 says that Ctrl-C never loses a plan, and that
  leaving prints the whole of it. README.md says that Ctrl-C "keeps your desk".
- What it did: Ctrl-C ended `tee` too. The prompt came back and went on taking commands, but
  `add aux X` and `show` printed nothing. Leaving printed no plan and no message, and the exit code
  was 141. It did so in every run, in tmux and on a pseudo-terminal.
- This isn't just a closed pipe that ends the program. The session carries on at a working terminal,
  where refusals are still shown, and all that's typed after it is lost too. With a FILE nothing is
  lost, and the next change is refused with "replies are being lost".

**4. Ctrl-C in `gains` drops the rest of a paste that isn't bracketed.**
- Input: with the desk open, paste the lines `gains`, `add aux Wedge` and `send T Wedge -3 pre` by
  tmux's `paste-buffer` with no `-p`. Press Ctrl-C once while the table prints.
- Right answer: the table stops, and Wedge and its send are added. NOTES.md says that after Ctrl-C
  has stopped some output "the rest of a paste still runs", and with `paste-buffer -p` it does.
- What it did: the table stopped and the prompt came back. Neither line was run or refused, and the
  plan's file had no Wedge. Such a paste was dropped in 5 runs of 5 on a pseudo-terminal, and as
  often on a dumb one.
- With 600 `add` lines (8 KB) after `gains`, four presses of Ctrl-C didn't stop the table at all, in
  10 runs of 10.

### Gaps for the owner to decide
Each of these was seen, and is either documented or could be what's wanted.
- **A refused change can stay in the file**, as README.md warns, and the refusal doesn't say so.
  With every sync failing from the second on, a script's `delete Vox` got "can't save: the system
  reported an error", but Vox and its send were gone from the file. One lasting fault is enough.
- **A run that's suspended in mid-save holds up any other run on that plan.** The other's next
  change waits until the first is out of the way, and Ctrl-C doesn't end the wait. It's silent for
  10 s, and then says that it's waiting for a lock, in words that mention WASI.
- **With no FILE, SIGTERM in `gains` loses the plan**, though at an idle prompt it prints the plan
  first. Ctrl-\ in `gains` loses it too, and so does leaving when standard output is a full disk.
- **A dumb terminal cuts a line at 4,095 bytes, and what's left is run.** `show` puts adjacent
  tracks on one line, so pasting a plan of 1,600 tracks added the first 466, and one named `T`.
- **Ctrl-C doesn't cancel a dumb terminal's question**, so a `y` after it deletes the bus.
- **The prompt slows as lines are entered one at a time.** A paste that isn't bracketed takes 3 s
  for 4,000 lines, 11 s for 8,000 and 43 s for 16,000. A bracketed one of 47,000 takes about a
  second.

### What was tried
- 2,210 runs of two changes and an `undo`, on a new plan and an old one, with a fault put in by
  strace at each file call in turn: an I/O error once or from then on, a full disk or denied access,
  SIGINT, or SIGKILL. The file always held what had been acknowledged, except for the first gap
  above, and for the change that was under way at a kill. No run that SIGINT ended exited with 0.
  Six runs hung on a failed `close`, which isn't counted, since strace leaves the lock held and a
  real failure wouldn't.
- A limit on file size, and a plan that may not be written. That denial was put in by strace too,
  since the session runs as root.
- As FILE: a folder, /dev/null, a pipe, and names of 255 bytes, in Latin-1 or with a line break.
- 23,000 different characters in names. All that were accepted came back the same from `show`,
  through a plan's file and through both kinds of paste.
- Tab on names that begin other names, on Greek, Turkish and accented ones, and in mid-line.
- Pastes that stall for 12 s, are split inside an escape code, or have bad bytes in their comments.
  Answers that are typed ahead or pasted, and a paste into the list of buses.
- Closing the terminal with a tick, an answer or a line half entered, which never changed the file.
  Resizing and suspending while ticking, a window with no size, and a locale that isn't UTF-8.
- Not tried: a real failing disk, a network folder, or a plan that another user owns.
