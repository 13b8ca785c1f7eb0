# Reviews

## 2027-01-07, at 2afcd15

Two bugs, both at the prompt. None was found in the gains, the routing, `copy` or `undo`.

### Bugs, worst first

**1. Holding Ctrl-C to stop `gains` can end the session, and on a slow terminal lose the plan.**
- Input: on a pseudo-terminal with `TERM=xterm` and no FILE, paste a desk with a long table: a track
  routed to 30 subgroups, each of which feeds all the later ones and a main. Enter `gains`. After
  0.1 s, send Ctrl-C ten times, 33 ms apart, as a held key does, and read the terminal's output just
  once after each, as a terminal that's behind would.
- Right answer: the table stops and the prompt comes back, with the desk and all that could be
  undone. README.md says "Ctrl-C stops a long `gains` or `show`, and keeps your desk", and
  NOTES.md's rule 8 says that Ctrl-C never loses a plan, and that leaving prints the whole of it.
- What it did: in 6 runs of 40 it printed the plan and "mixbus: the question was interrupted", and
  was ended by SIGINT. I then added 96 tracks with sends to 32 auxes, for a plan of 3,108 lines, and
  read at 6 KB/s once it began to leave. Both runs that ended this way were cut off in the plan,
  after 1,770 and 1,578 lines, with no line to say so. The rest was lost.
- It depends on timing. One to three presses never did it, nor did a held key where the terminal
  kept up, as tmux did. 300 presses with no pause at an idle prompt ended it in 60 runs of 60.

**2. At the prompt, a line that isn't UTF-8 is carried out, with its names altered.**
- Input: at the prompt, type the bytes `add track Fl\xf6te` and Enter, as a Latin-1 terminal sends
  "Flöte". Then type `mute Fl\xfcte`, which is a different name.
- Right answer: both are refused with "the line isn't UTF-8", as they are in a script and on a dumb
  terminal. NOTES.md says "A line that isn't UTF-8 is refused, unless the bad bytes are all in its
  comment."
- What it did: it replied `added track Flte` and `Flte muted`, and saved both in the plan's file. In
  a bracketed paste, `add track Caf\xe9` added a track named `Caf` and U+FFFD.

### Gaps for the owner to decide
Each of these was seen, and is either documented or could be what's wanted.
- **An editor's save can be lost**, as README.md warns, though rule 13 says never. While a script
  was being piped into the plan, 22 of 300 saves by another program were overwritten. That's the
  worst case, since the planner is then saving all the time.
- **A plan that was cut short opens with no warning**, if its last line still reads as a command.
  `send Vox A -12 pre` cut to `send Vox A -1` opens as a post-fader send that's 11 dB louder. The
  planner's own saves are whole, so it takes a bad copy or download.
- **Comments can go missing or mislead.** `mixbus new.mix < old-script.txt` keeps none of the
  script's. Those in an opened plan all move to the top on the first save, away from the lines that
  they're about, and keep the old command's text after the setting has changed.
- **With no FILE, closing the terminal loses the plan.**
- **`yes # ok` doesn't answer the prompt's question**, though it does in a script. It asks again, so
  nothing is lost.
- **Some line breaks are read as spaces.** A paste of `add track Kick`, a vertical tab and
  `add main PA` is drawn as two lines, but adds the tracks Kick, add, main and PA. A plan whose
  lines end in CR alone is one line too, and opens as an empty desk if it begins with a comment.
- **A tab in a paste is the Tab key**, on a terminal with no bracketed paste. So
  `add track Kick<Tab>Vox<Tab># lead singer` added `KickVox#`, `lead` and `singer`.

### What was tried
- 2,000 random scripts of 250 commands against a model written from the documents, a quarter of them
  with a file. Every reply, gain, path, refused line, exit code and saved plan agreed.
- Levels at and past their limits and in odd spellings, and names that look like commands, levels,
  comments or each other, in several alphabets.
- Plans reached by symbolic, dangling and hard links, with a byte-order mark, CR LF or UTF-16, in a
  missing folder, and piped into themselves. Output that's closed or full.
- The prompt, in tmux and on a pseudo-terminal: Tab, ticking with a filter, ticks that make a loop,
  Ctrl-Z, an 8 by 2 window, control characters in comments, and pastes of 8,000 lines.
- Size: piping 8,450 changes into a file takes 7 s, and 19,802 take 27 s. A plan with a chain of
  20,000 buses opens in 7 s.
- Not tried: a disk that fails, or a file that the user may not write.
