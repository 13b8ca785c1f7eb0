#!/usr/bin/env python3
# Pipes a script to $PROGRAM, and sends SIGINT in the middle of its output. That has to end it, or
# else a part of the output would pass for the whole.
import signal
import threading
from subprocess import PIPE, Popen

from harness import PROGRAM, Deadline, check, run_checks, tangled_desk

STUCK = "it didn't end in time"


def write_and_close(pipe, text):
    with pipe:
        pipe.write(text.encode())


def expect_sigint_to_end(command, first_words, name_width):
    desk = tangled_desk(["Vox"], [f"G{n:0{name_width}}" for n in range(30)])
    script = "\n".join([*desk, command, "mute Vox\n"])
    program = Popen([PROGRAM], stdin=PIPE, stdout=PIPE)
    threading.Thread(target=write_and_close, args=(program.stdin, script), daemon=True).start()
    try:
        output, deadline = b"", Deadline()
        while first_words not in output:
            piece = deadline.read(program.stdout.fileno(), STUCK)
            assert piece, f"it ended before {first_words}"
            output += piece

        # The rest is far more than a pipe holds, so the program is still printing it.
        program.send_signal(signal.SIGINT)
        deadline = Deadline()
        while piece := deadline.read(program.stdout.fileno(), STUCK):
            output = output[-65536:] + piece

        assert program.wait(60) == -signal.SIGINT, f"it exited with {program.returncode}"
        assert b"Vox muted" not in output, "the script went on"
    finally:
        program.kill()
        program.wait()


@check()
def sigint_in_gains():
    expect_sigint_to_end("gains", b"\nPA (main)\n", name_width=2)


@check()
def sigint_in_show():
    expect_sigint_to_end("show", b"\nadd track Vox\n", name_width=2000)  # That's a plan of 1 MB.


# A background job inherits SIGINT as ignored, and would pass that on to the program.
signal.signal(signal.SIGINT, signal.default_int_handler)
run_checks()
