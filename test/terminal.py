#!/usr/bin/env python3
# Types at $PROGRAM on a real pseudo-terminal. One that isn't being read holds the program in the
# middle of its output, so Ctrl-C can be pressed there every time.
import functools
import os
import pty
import random
import select
import signal
import time
from contextlib import suppress
from pathlib import Path

from harness import Deadline, check, run_checks, tangled_desk

CTRL_C, CTRL_D, CTRL_Q, CTRL_S = "\x03", "\x04", "\x11", "\x13"
FAREWELL = "# To carry on another time, paste these lines at the prompt.\n"
STOPPED = "# stopped by Ctrl-C, so that's incomplete\n"
LOST = "mixbus: can't write to standard output: "
TEE = "| sh -c 'echo $$ > tee.pid; exec tee log'"
TERMS = ["xterm", "dumb"]

# The long names make the plan several times as much as a terminal holds.
PLAN = tangled_desk([f"T{n}" for n in range(60)], [f"G{n:079}" for n in range(40)])


class Session:
    """The program on a terminal, with a plan typed in. `pipe` redirects its output."""

    def __init__(self, term, pipe="", plan=PLAN):
        self.unread, self.is_piped = b"", pipe != ""
        self.has_prompt = term != "dumb" and "2>" not in pipe
        self.pid, self.terminal = pty.fork()
        if self.pid == 0:
            signal.signal(signal.SIGINT, signal.SIG_DFL)  # A background job inherits it as ignored.

            # The session may end by itself, and the next line would then be echoed into its plan.
            piped = f'stty -echo; trap : INT; "$PROGRAM" {pipe}; exit $PIPESTATUS'
            line = piped if pipe else 'exec "$PROGRAM"'
            os.execvpe("bash", ["bash", "-c", line], {**os.environ, "TERM": term})

        os.set_blocking(self.terminal, False)
        self.wait_for_prompt()
        for line in plan:
            self.paste(line)
            self.wait_for("added" if line.startswith("add") else "-> PA\n")
            self.wait_for_prompt()

    def type(self, keys):
        """Reads only if it has to, for the terminal to take more."""
        left, deadline = keys.encode(), Deadline()
        while left:
            try:
                left = left[os.write(self.terminal, left) :]
            except BlockingIOError:
                deadline.seconds_left("the keys weren't read")
                if select.select([self.terminal], [self.terminal], [], 1)[0]:
                    assert self.read_more(deadline), f"it ended: {self.unread[-300:]}"

    def paste(self, lines):
        self.type(f"\x1b[200~{lines}\x1b[201~\r" if self.has_prompt else f"{lines}\r")

    def hold_ctrl_c(self, presses, pause):
        """Reads just once after each press, as a terminal that lags does."""
        for _ in range(presses):
            self.type(CTRL_C)
            time.sleep(pause)
            if select.select([self.terminal], [], [], 0)[0]:
                assert self.read_more(Deadline()), f"it ended: {self.unread[-300:]}"

    def expect_to_go_on(self):
        """Checks that the last change can still be undone, and that the desk is whole."""
        self.type(f"undo\r{PLAN[-1]}\rquit\r")
        self.wait_for(f"undid {PLAN[-1]}\n")
        self.expect_plan_and_exit()

    def wait_for_prompt(self):
        # A reply that goes through a pipe can come before the next prompt, or after it.
        if self.has_prompt and not self.is_piped:
            self.wait_for("mix>")

    def read_more(self, deadline):
        """Returns False once the program has closed the terminal."""
        piece = deadline.read(self.terminal, self.unread[-300:])
        self.unread += piece.replace(b"\r", b"")
        return piece != b""

    def wait_for(self, text):
        deadline = Deadline()
        while text.encode() not in self.unread:
            self.unread = self.unread[-len(text.encode()) - 300 :]
            assert self.read_more(deadline), f"it ended before {text!r}: {self.unread[-300:]}"

        self.unread = self.unread.partition(text.encode())[2]

    def expect_plan_and_exit(self, code=0, plan=PLAN):
        deadline = Deadline()
        while self.read_more(deadline):
            pass

        last_words = self.unread.decode().rpartition(FAREWELL)[2]
        assert last_words.splitlines() == plan, f"the plan was lost: {self.unread[-300:]}"
        assert os.waitstatus_to_exitcode(os.waitpid(self.pid, 0)[1]) == code
        os.close(self.terminal)


def leaves_with_the_plan(leave):
    """Makes a check that a session ends with the whole plan, however `leave` ends it."""

    @functools.wraps(leave)
    def run(term):
        session = Session(term)
        leave(session)
        session.expect_plan_and_exit()

    return run


@check(term=TERMS)
@leaves_with_the_plan
def ctrl_d(session):
    session.type(CTRL_D)


@check(term=TERMS)
@leaves_with_the_plan
def ctrl_c_in_a_line(session):
    session.type("z")
    session.wait_for("z")
    session.type(CTRL_C)
    session.wait_for("^C")
    session.wait_for_prompt()
    session.paste("quit")


def stop_printing(session, command, first_words):
    session.paste(command)
    session.wait_for(first_words)
    session.type(CTRL_C)
    session.wait_for(STOPPED)


@check(term=TERMS)
@leaves_with_the_plan
def ctrl_c_in_the_gains(session):
    stop_printing(session, "gains", "PA (main)")
    session.wait_for_prompt()
    session.type(CTRL_D)


@check(term=TERMS)
@leaves_with_the_plan
def ctrl_c_in_show(session):
    stop_printing(session, "show", "add track")
    session.wait_for_prompt()
    session.paste("quit")


@check(term=TERMS)
@leaves_with_the_plan
def ctrl_c_in_the_last_plan(session):
    # A Ctrl-C between the heading and the plan is ignored, since there's nothing to stop yet.
    stop_printing(session, "quit", f"{FAREWELL}add track")


@check(term=TERMS)
@leaves_with_the_plan
def ctrl_c_in_the_replies_to_a_paste(session):
    session.paste("\r".join(["help"] * 400))
    session.wait_for("list the commands")
    session.type(CTRL_C)
    session.wait_for_prompt()
    session.paste("unmute PA")
    session.wait_for("PA unmuted")
    session.wait_for_prompt()

    # That Ctrl-C doesn't stop a later command.
    session.paste("show")
    session.wait_for("\n".join(PLAN))
    session.wait_for_prompt()
    session.paste("quit")


@check(term=TERMS)
def ctrl_c_held_at_the_prompt(term):
    session = Session(term)
    session.hold_ctrl_c(presses=300, pause=0)
    session.expect_to_go_on()


# Keys that keep a session busy or leave it waiting, and what it shows by then.
PLACES = [
    ("\r", "mix>"),
    ("z", "z"),
    ("gains\r", "PA (main)"),
    ("show\r", "add track"),
    ("help\r" * 100, "list the commands"),
    ("delete PA\r", "[y/N]"),
    ("route T0\r", "Route T0 to"),
]


@check(seed=range(5))
def ctrl_c_held_anywhere(seed):
    draw, session = random.Random(seed), Session("xterm")
    for turn, (keys, shown) in enumerate(draw.sample(PLACES, len(PLACES))):
        session.type(keys)
        session.wait_for(shown)
        session.hold_ctrl_c(*draw.choice([(10, 0.033), (100, 0.0005), (300, 0), (1000, 0)]))
        session.wait_for_prompt()
        session.type(f"\rback{turn}\r")
        session.wait_for(f'no command "back{turn}"')
        session.wait_for_prompt()

    session.expect_to_go_on()


@check(more_lines=[0, 600])
def the_rest_of_a_paste_runs(more_lines):
    session = Session("xterm")
    session.type("gains\radd aux Wedge\rsend T0 Wedge -3 pre\r")
    session.type("".join(f"add aux More{n}\r" for n in range(more_lines)))
    session.wait_for("PA (main)")
    session.type(CTRL_C)
    session.wait_for(STOPPED)
    session.wait_for("T0 -[-3 pre]-> Wedge\n")
    for n in range(more_lines):
        session.wait_for(f"added aux More{n}\n")

    session.type("undo\r" * (more_lines + 2))
    session.expect_to_go_on()


@check(seed=range(5), pipe=["", "| cat"])
def no_line_is_lost_to_ctrl_c(seed, pipe):
    """Lines come with a command, during its output, and right before and after the Ctrl-C."""
    draw, session, names = random.Random(seed), Session("xterm", pipe), []

    def some_lines():
        first = len(names)
        names.extend(f"X{first + n}" for n in range(draw.choice([0, 1, 3, 400])))
        return "".join(f"add aux {name}" + draw.choice(["\r", "\n"]) for name in names[first:])

    for turn in range(3):
        keys, shown = draw.choice([("gains PA\r", "PA (main)"), ("help\r" * 50, "list the")])
        session.type(keys + some_lines())
        session.wait_for(shown)
        session.type(some_lines())
        time.sleep(draw.choice([0, 0.05]))
        session.type(some_lines() + CTRL_C + some_lines() + f"add aux End{turn}\r")
        names.append(f"End{turn}")
        session.wait_for(f"added aux End{turn}\n")

    session.type("quit\r")
    session.expect_plan_and_exit(plan=[*PLAN[:3], f"add aux {' '.join(names)}", *PLAN[3:]])


@check(term=["xterm"])
@leaves_with_the_plan
def ctrl_c_keeps_the_unfinished_line_of_a_paste(session):
    session.type("gains\runmute P")
    session.wait_for("PA (main)")
    session.type(CTRL_C)
    session.wait_for(STOPPED)
    session.type("A\rquit\r")
    session.wait_for("PA unmuted")


@check(term=["xterm"])
@leaves_with_the_plan
def ctrl_c_discards_a_line_that_was_being_typed(session):
    session.type("gains\r")
    session.wait_for("PA (main)")
    session.type(f"delete T0{CTRL_C}")
    session.wait_for(STOPPED)
    session.type("\rquit\r")


@check(term=["xterm"])
@leaves_with_the_plan
def ctrl_d_in_a_table_does_not_leave(session):
    session.type("gains\r")
    session.wait_for("PA (main)")
    session.type(CTRL_D + CTRL_C)
    session.wait_for(STOPPED)
    session.type("unmute PA\rquit\r")
    session.wait_for("PA unmuted")


@check(term=["xterm"])
@leaves_with_the_plan
def ctrl_c_in_replies_leaves_the_pastes_show_whole(session):
    session.paste("\r".join(["help"] * 400 + ["show", "unmute PA"]))
    session.wait_for("list the commands")
    session.type(f"{CTRL_C}quit\r")
    session.wait_for("\n".join([*PLAN, "PA unmuted"]))


@check(term=["xterm"])
@leaves_with_the_plan
def ctrl_s_and_ctrl_q_pause_a_table(session):
    session.type("gains\r")
    session.wait_for("PA (main)")
    session.type(CTRL_S)
    deadline = Deadline()
    while select.select([session.terminal], [], [], 0.5)[0]:
        assert session.read_more(deadline)

    session.unread = b""
    session.type(CTRL_Q)
    session.wait_for(" dB)\n")

    # Its lines start at the left, though the terminal is raw.
    piece, deadline = b"", Deadline()
    while piece.count(b"\n") < 3:
        piece += deadline.read(session.terminal, "the table didn't go on")
    assert b"\n" not in piece[1:].lstrip(b"\n").replace(b"\r\n", b""), piece[:300]

    session.type(f"{CTRL_S}{CTRL_C}quit\r")
    session.wait_for(STOPPED)


@check(term=TERMS, errors=["", "2>&1", "2>/dev/null"])
def ctrl_c_under_tee(term, errors):
    """The plan reaches the terminal wherever standard error goes."""
    session = Session(term, f"{errors} {TEE}")
    session.paste("gains")
    session.wait_for("PA (main)")
    session.type(CTRL_C)

    # Ctrl-C may end tee, and the plan has to outlive it.
    deadline = Deadline()
    with suppress(ProcessLookupError):
        while deadline.seconds_left("tee didn't end"):
            os.kill(int(Path("tee.pid").read_text()), signal.SIGINT)
            time.sleep(0.01)

    session.paste("unmute PA")
    session.wait_for(LOST)
    session.expect_plan_and_exit(code=2)


@check(term=TERMS)
def an_endless_table_stops_when_its_reader_does(term):
    session = Session(term, "| sed -u '/(main)/q'")
    session.paste("gains")
    session.wait_for(LOST)
    session.expect_plan_and_exit(code=2)


@check(term=TERMS)
def a_full_disk_takes_no_commands(term):
    session = Session(term, "> /dev/full", plan=[])
    session.paste("add track A\radd track B")
    session.wait_for(f"{LOST}the disk is full\n")

    # A prompt can't print its greeting. With none, the first reply is what fails.
    session.expect_plan_and_exit(code=2, plan=[] if session.has_prompt else ["add track A"])


run_checks()
