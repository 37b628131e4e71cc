#!/usr/bin/env python3
"""Prints a worksheet's pupils' sheet in Chromium, with its default settings, and reads the paper."""
import os
import subprocess
from pathlib import Path

import chromium
import pdf

chromium.skip_if_missing()
command = [os.environ["PROGRAM"], "-w", "3,2,1", "-s", "7", "-d"]
subprocess.run(command, check=True, stdout=subprocess.DEVNULL, timeout=60)
chromium.run("--print-to-pdf=printed.pdf", "worksheet-7-e3-m2-h1-d-pupils.svg")
[page] = pdf.pages(Path("printed.pdf"))
assert "Worksheet 7, sheet 1 of 3" in page.letters
assert "e3-m2-h1-d" not in page.letters, f"the paper ends with {page.letters[-60:]!r}"
