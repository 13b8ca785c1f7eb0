#!/usr/bin/env python3
# Types at $PROGRAM on a real pseudo-terminal. One that isn't being read holds the program in the
# middle of its output, so Ctrl-C can be pressed there every time.
import os
import pty
import select
import signal
import time

CTRL_C, CTRL_D = "\x03", "\x04"
FAREWELL = "# To carry on another time, paste these lines at the prompt.\n"

# Each subgroup feeds all the later ones. That makes 2^40 paths, so the table of gains never ends.
GROUPS = [f"G{n}" for n in range(40)]
PLAN = f"add track Vox\nadd group {' '.join(GROUPS)}\nadd main PA\n" + "".join(
    f"route {source} {' '.join(GROUPS[at:] + ['PA'])}\n"
    for at, source in enumerate(["Vox"] + GROUPS)
)


class Session:
    """The program on a terminal, with PLAN typed in."""

    def __init__(self, term):
        self.unread = b""
        self.pid, self.terminal = pty.fork()
        if self.pid == 0:
            signal.signal(signal.SIGINT, signal.SIG_DFL)  # A background job inherits it as ignored.
            os.execve(os.environ["PROGRAM"], ["mixbus"], {**os.environ, "TERM": term})

        self.wait_for("mix>")
        self.type(f"\x1b[200~{PLAN}\x1b[201~\r")
        self.wait_for("G39 -> PA\n")
        self.wait_for("mix>")

    def type(self, keys):
        os.write(self.terminal, keys.encode())

    def read_more(self, deadline):
        """Returns False once the program has closed the terminal."""
        left = deadline - time.monotonic()
        assert left > 0 and select.select([self.terminal], [], [], left)[0], self.unread[-300:]
        try:
            piece = os.read(self.terminal, 65536)
        except OSError:
            return False

        self.unread += piece.replace(b"\r", b"")
        return piece != b""

    def wait_for(self, text):
        deadline = time.monotonic() + 60
        while text.encode() not in self.unread:
            assert self.read_more(deadline), f"it ended before {text!r}: {self.unread[-300:]}"

        self.unread = self.unread.partition(text.encode())[2]

    def expect_plan_and_exit(self, code):
        deadline = time.monotonic() + 60
        while self.read_more(deadline):
            pass

        assert FAREWELL + PLAN in self.unread.decode(), f"the plan was lost: {self.unread[-300:]}"
        assert os.waitstatus_to_exitcode(os.waitpid(self.pid, 0)[1]) == code
        os.close(self.terminal)


session = Session("xterm")
session.type("gains\r")
session.wait_for("PA (main)\n")
session.type(CTRL_C)
session.wait_for("mix>")
session.type(CTRL_D)
session.expect_plan_and_exit(0)
