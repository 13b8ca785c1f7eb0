# Notes

## Rules that must always hold
1. My routing never has a feedback loop, and a route is only called a loop if it would make one.
2. A command that's refused leaves my desk as it was, so one that names or ticks several things is
   carried out for all of them or for none.
3. Moving a fader never changes what its pre-fader sends contribute, and moves its post-fader sends
   by just as much.
4. Gains along a path add in dB, and separate paths sum as amplitudes. Every path that's heard is
   shown, once.
5. Nothing is heard through a muted channel or bus, even by a pre-fader send, or through a send at
   minus infinity.
6. A bus that others depend on is never deleted until I say yes.
7. Deleting something takes its own routes with it, and leaves every other route as it was.
8. While the program runs, Ctrl-C never loses a plan that I typed, however often I press it and
   wherever my output goes. Leaving prints the whole of it, unless my file holds it.
9. What I write in a comment never changes my desk, or what a command does.
10. Whatever `show` prints rebuilds the same desk, whichever names were accepted.
11. A script whose output Ctrl-C cut short never exits with 0.
12. However the program ends, even if it's killed, my file opens to a whole desk: the one after the
    last change that was acknowledged, or after the change that was under way.
13. Saving never loses my notes, or a change that something else had already made to the file.
14. After `undo`, `show` and `gains` print exactly what they did before that change.
15. After a copy, TO is fed by just the sources that feed FROM, each with the same level and tap,
    and nothing else on my desk has changed.
16. A script or a plan means the same whether its lines end in LF, CR LF or CR.

## Other rules

### The desk
- Part of a name is completed or suggested, but never acted on.
- A level is `-inf` (or `off`), or from -1000 to +1000 dB in steps of 0.01, with or without `dB`
  joined on. A finer one is refused and not rounded.
- An output's gain includes its own fader and mute.
- Anything may feed any bus, short of a loop, so an aux can return to the mains.
- A source has at most one route to each bus, and a send is that route with a level and a tap.
  `route` and ticking leave an existing send as it is, and `send` with no tap keeps the old tap.
- A muted or silent route still counts toward a loop, a bus being in use, and a mix to copy.
- Tracks, buses and paths are listed in the order that the tracks and buses were added. Only tracks
  have rows in `gains`, and silent paths aren't listed.
- A copy is refused if it names a track, or the same bus twice. It prints
  `SOURCE no longer feeds TO` for each source that it dropped, which may be FROM, and then every
  route into TO, even if TO already had that mix.
- Undoing a round of ticks prints the command that began it, as in `undid route Kick`.

### Lines and questions
- A line that isn't UTF-8 is refused, unless the bad bytes are all in its comment. The prompt shows
  each as `?`, and one that could begin a character only once the next key has come.
- A vertical tab and a form feed are also the keys Ctrl-K and Ctrl-L. Outside a bracketed paste, the
  prompt takes one as a line break if more comes right behind it, and the line has had no editing
  key.
- At the prompt, a question takes a bare `yes` or `no`, and goes on waiting if a comment follows it.
  Enter by itself or Ctrl-C means no. Esc or Ctrl-C leaves the list of buses with nothing changed.
  Refusals there don't affect the exit code.
- In a script, `y` and `n` are answers too. Any other line refuses the deletion, and is run as a
  command. `route` with no buses is refused. Typing with no prompt is read in the same way.

### Ctrl-C and other keys
- Output that Ctrl-C stopped ends with a line that says it's incomplete. The plan that's printed on
  leaving then starts again.
- A Ctrl-C that stops output discards a line that was half typed, but leaves the unfinished last
  line of a paste at the prompt. One that's pressed during the replies to a bracketed paste stops
  nothing in that paste. Behind any other paste it waits, and stops the first long output.
- At the prompt, Ctrl-C doesn't reach a program such as `tee`. What that prints of a long table may
  not start at the left once keys have been typed ahead, or now and then by chance.
- Ctrl-Z and Ctrl-\ work during long output. During any other command they wait for the prompt.
- Keys that follow `quit` are left for the shell, unless long output came first and they were read
  in the search for Ctrl-C.
- A SIGINT that another program sends to the prompt or a question isn't Ctrl-C. It prints the plan
  and ends the session, as SIGTERM does.

### Saving, and lost output
- A change is a command that leaves the desk different. Only a change is saved, or is refused
  because of the file. A deletion that asks is refused after its yes.
- The file has changed if its bytes have, whatever its dates say. It still holds the plan if it
  opens to the same desk.
- A note keeps its bytes, even if they aren't UTF-8 or it ends in CR LF. One that ended in CR alone
  is saved ending in LF. A byte-order mark at the top of the file is dropped.
- Undoing the change that created the file leaves an empty file.
- In a script with a FILE, a change is refused if the replies to earlier ones couldn't be printed,
  so that the file never runs ahead of them (rule 12).
- A typed session only learns that its output is lost when it next prints. The command whose reply
  that was has been carried out, and is in the plan.
