"""Runs the built program, with the choices that the scripts try, and finds what it saves."""
import glob
import os
import subprocess
import sys
from pathlib import Path

STEP_COUNTS = {"easy": (2, 3), "medium": (4, 5), "hard": (6, 7)}
GRADES = tuple(STEP_COUNTS)
OPTIONS = ([], ["-f"], ["-d"], ["-f", "-d"])


def run(arguments, **settings):
    return subprocess.run([os.environ["PROGRAM"], *map(str, arguments)], timeout=60, **settings)


def printed_by(*arguments):
    return run(arguments, check=True, capture_output=True).stdout.decode()


def make_riddle(grade, seed, flags, folder=None):
    """Returns the name that the riddle should have, and what's printed."""
    name = "".join([f"{grade}-{seed}", *flags])
    out = ["--out", folder] if folder else []
    return name, printed_by("--grade", grade, "--seed", seed, *flags, *out)


def make_worksheet(mix, seed, flags):
    """Returns the name that the worksheet should have, and what's printed."""
    name = "".join(["worksheet-{}-e{}-m{}-h{}".format(seed, *mix), *flags])
    return name, printed_by("--worksheet", ",".join(map(str, mix)), "--seed", seed, *flags)


def sheet_paths(stem):
    """Lists a series of sheets, such as a key's, in order."""
    count = len(glob.glob(f"{stem}*.svg"))
    return [Path(f"{stem}.svg"), *(Path(f"{stem}-{number}.svg") for number in range(2, count + 1))]


def seeds_to_try(usual_count):
    """The script's own argument, if it has one, says how many."""
    return range(int(sys.argv[1]) if len(sys.argv) > 1 else usual_count)


def check_each(check, cases):
    """Calls `check` with each case's arguments, and says which case it was if one fails."""
    for case in cases:
        try:
            check(*case)
        except Exception:
            print("failed on", *case, file=sys.stderr)
            raise
