#!/usr/bin/env python3
"""Checks that the built program exits with 1, and says why, whenever it can't print."""
import itertools
import os
import subprocess

import program

COMMANDS = ["--help", "-h", "-s 1 --help", "", "-g hard -s 18 -d", "-f -o class", "-w 2,1,0"]


def run(command, output):
    return program.run(command.split(), stderr=subprocess.PIPE, text=True, **output)


reader, unread_pipe = os.pipe()
os.close(reader)
BROKEN = {
    "a full disk": {"stdout": open("/dev/full", "w")},
    "a pipe that nobody reads": {"stdout": unread_pipe},
    "a file that's only open to read": {"stdout": open(os.devnull)},
    "no output at all": {"preexec_fn": lambda: os.close(1)},
}

for command in COMMANDS:
    working = run(command, {"stdout": subprocess.PIPE})
    assert (working.returncode, working.stderr) == (0, "") and working.stdout, command

for command, name in itertools.product(COMMANDS, BROKEN):
    failed = run(command, BROKEN[name])
    fault = f"{command!r} with {name} gave {failed.returncode}: {failed.stderr}"
    assert failed.returncode == 1 and failed.stderr.startswith("fruit-scales: "), fault
