#!/usr/bin/env python3
"""Checks that seeds give the riddles, steps and pupils' pages that they always have.

A seed on a printed page has to go on giving its riddle, so mend the program and not these digests.
"""
import hashlib
import itertools
from pathlib import Path

import program

DIGESTS = {"easy": "0bb39257614b4e61", "medium": "2f56e167eaeec92a", "hard": "3eb6e384f8af7828"}
SEEDS = [*range(20), 999_999, -2**63, 2**63 - 1]

found = {}
for grade in DIGESTS:
    digest = hashlib.sha256()
    for seed, flags in itertools.product(SEEDS, program.OPTIONS):
        name, printed = program.make_riddle(grade, seed, flags)
        digest.update(printed[:printed.index("Hidden weights")].encode())
        digest.update(Path(f"{name}-riddle.svg").read_bytes())
    found[grade] = digest.hexdigest()[:16]

assert found == DIGESTS, found
