#!/usr/bin/env python3
# Runs $PROGRAM on real files, for what a simulated disk can't show.
import os
import select
import threading
import time
from pathlib import Path
from subprocess import PIPE, Popen, run

from harness import PROGRAM, check, run_checks

NOTE = "# Town Hall\n"


def adding(count):
    return "".join(f"add track T{n}\n" for n in range(count))


def tracks_in(plan):
    """Opens the plan, checks that it's whole, and counts its tracks."""
    shown = run([PROGRAM, plan], input="show\n", text=True, stdout=PIPE, check=True).stdout
    names = [] if shown == "# the desk is empty\n" else shown.split()[2:]
    assert names == [f"T{n}" for n in range(len(names))], shown
    assert plan.read_text().startswith(NOTE)
    return len(names)


@check(plan=[Path("killed.mix")])
def a_kill_leaves_at_most_one_change_with_no_reply(plan):
    # The script is read in large pieces, so the replies would otherwise wait in a buffer.
    Path("script").write_text(adding(2000))
    for turn in range(20):
        plan.write_text(NOTE)
        with open("script") as script, Popen([PROGRAM, plan], stdin=script, stdout=PIPE) as program:
            assert select.select([program.stdout], [], [], 60)[0]
            time.sleep(turn * 0.001)
            program.kill()
            replies = program.stdout.read().count(b"\n")

        assert tracks_in(plan) - replies in (0, 1), f"{tracks_in(plan)} tracks, {replies} replies"


@check(plan=[Path("unheard.mix")])
def changes_stop_when_their_replies_are_lost(plan):
    plan.write_text(NOTE)
    with open("/dev/full", "w") as full:
        ran = run([PROGRAM, plan], input=adding(3), text=True, stdout=full, stderr=PIPE)

    assert ran.returncode == 1 and ran.stderr.startswith("line 2: can't save: "), ran
    assert tracks_in(plan) == 1


@check(plan=[Path("shared.mix")])
def runs_at_once_lose_no_acknowledged_change(plan):
    added = []

    def add_tracks(letter):
        for name in [f"{letter}{n}" for n in range(15)]:
            ran = run([PROGRAM, plan], input=f"add track {name}\n", text=True, capture_output=True)
            added.append((name, ran.stdout, ran.stderr))

    plan.write_text(NOTE)
    racers = [threading.Thread(target=add_tracks, args=(letter,)) for letter in "ABCD"]
    for racer in racers:
        racer.start()
    for racer in racers:
        racer.join()

    saved = plan.read_text().removeprefix(NOTE + "add track").split()
    assert len(added) == 60 and saved
    for name, *printed in added:
        refusal = f"line 1: {plan} has changed; open it again\n"
        expected = [f"added track {name}\n", ""] if name in saved else ["", refusal]
        assert printed == expected, printed


@check(plan=[Path("ordinary.mix")])
def a_plan_is_an_ordinary_file(plan):
    os.umask(0o022)
    run([PROGRAM, plan], input=adding(1), text=True, stdout=PIPE, check=True)
    assert plan.stat().st_mode & 0o777 == 0o644

    # A save keeps its mode, and a link to it.
    plan.chmod(0o640)
    Path("link.mix").symlink_to(plan)
    run([PROGRAM, "link.mix"], input="mute T0\n", text=True, stdout=PIPE, check=True)
    assert plan.read_text() == "add track T0\nmute T0\n" and plan.stat().st_mode & 0o777 == 0o640


run_checks()
