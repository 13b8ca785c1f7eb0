# Notes

## Open questions
- Should a plan be saved in a file? SPEC.md doesn't ask for one, so the program touches no files.
- Does muting a channel also cut its pre-fader sends? Desks differ. Here it does, since SPEC.md says
  that a muted element contributes nothing downstream.

## Rules that must always hold
1. My routing never has a feedback loop, and a route is only called a loop if it would make one.
2. A command that's refused leaves my desk as it was.
3. Moving a fader never changes what its pre-fader sends contribute, and moves its post-fader sends
   by just as much.
4. Gains along a path add in dB, and separate paths sum as amplitudes. Every path that's heard is
   shown, once.
5. Nothing is heard through a muted channel or bus, or through a send at minus infinity.
6. A bus that others depend on is never deleted until I say yes.
7. Deleting something takes its own routes with it, and leaves every other route as it was.
