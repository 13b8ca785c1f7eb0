#!/usr/bin/env python3
# Pipes a script to $PROGRAM, and sends SIGINT in the middle of its output. That has to end it, or
# else a part of the output would pass for the whole.
import os
import select
import signal
import threading
import time
from subprocess import PIPE, Popen


def tangled_desk(name_width):
    """Each of 30 subgroups feeds all the later ones. That makes 2^30 paths, so gains never ends."""
    groups = [f"G{n:0{name_width}}" for n in range(30)]
    lines = ["add track Vox", f"add group {' '.join(groups)}", "add main PA"]
    lines += [" ".join(["route", "Vox", *groups])]
    lines += [" ".join(["route", *groups[at:], "PA"]) for at in range(len(groups))]
    return "\n".join(lines)


def write_and_close(pipe, text):
    with pipe:
        pipe.write(text.encode())


def read_more(program, deadline):
    left = deadline - time.monotonic()
    assert left > 0 and select.select([program.stdout], [], [], left)[0], "it didn't end in time"
    return os.read(program.stdout.fileno(), 65536)


def expect_sigint_to_end(command, first_words, desk):
    program = Popen([os.environ["PROGRAM"]], stdin=PIPE, stdout=PIPE)
    script = f"{desk}\n{command}\nmute Vox\n"
    threading.Thread(target=write_and_close, args=(program.stdin, script), daemon=True).start()
    try:
        output, deadline = b"", time.monotonic() + 60
        while first_words not in output:
            piece = read_more(program, deadline)
            assert piece, f"it ended before {first_words}"
            output += piece

        # The rest is far more than a pipe holds, so the program is still printing it.
        program.send_signal(signal.SIGINT)
        deadline = time.monotonic() + 60
        while piece := read_more(program, deadline):
            output = output[-65536:] + piece

        assert program.wait(60) == -signal.SIGINT, f"it exited with {program.returncode}"
        assert b"Vox muted" not in output, "the script went on"
    finally:
        program.kill()
        program.wait()


# A background job inherits SIGINT as ignored, and would pass that on to the program.
signal.signal(signal.SIGINT, signal.default_int_handler)

failures = []
for command, first_words, desk in [
    ("gains", b"\nPA (main)\n", tangled_desk(name_width=2)),
    ("show", b"\nadd track Vox\n", tangled_desk(name_width=2000)),  # That's a plan of 1 MB.
]:
    try:
        expect_sigint_to_end(command, first_words, desk)
    except AssertionError as error:
        failures.append(f"{command}: {error}")

assert not failures, "\n".join(failures)
