# What the Python scripts here share. It has no #! line, so it isn't run as a test.
import itertools
import os
import select
import time

PROGRAM = os.environ["PROGRAM"]


def tangled_desk(tracks, groups):
    """Returns a plan as `show` prints it, in which each subgroup feeds all the later ones.

    A track has 2^n paths through n subgroups, so with 30 or more the table of gains never ends.
    """
    lines = [f"add track {' '.join(tracks)}", f"add group {' '.join(groups)}", "add main PA"]
    lines += [" ".join(["route", track, *groups, "PA"]) for track in tracks]
    lines += [" ".join(["route", *groups[at:], "PA"]) for at in range(len(groups))]
    return lines


class Deadline:
    """A minute from now, which only a program that's stuck would take."""

    def __init__(self):
        self.end = time.monotonic() + 60

    def seconds_left(self, complaint):
        """Fails with the complaint if there are none."""
        left = self.end - time.monotonic()
        assert left > 0, complaint
        return left

    def read(self, descriptor, complaint):
        """Returns the next piece of output, which is empty once the program has closed it."""
        assert select.select([descriptor], [], [], self.seconds_left(complaint))[0], complaint
        try:
            return os.read(descriptor, 65536)
        except OSError:  # That's how a terminal ends.
            return b""


checks = []


def check(**choices):
    """Has `run_checks` call a function with each combination of these arguments."""

    def register(function):
        for values in itertools.product(*choices.values()):
            checks.append((function, dict(zip(choices, values))))
        return function

    return register


def run_checks():
    """Runs them all, and then fails if any did."""
    failures = []
    for function, arguments in checks:
        try:
            function(**arguments)
        except (AssertionError, OSError) as error:
            failures.append(f"{function.__name__} {arguments}: {error}")

    assert not failures, "\n".join(failures)
