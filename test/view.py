#!/usr/bin/env python3
"""Draws the built program's pages in Chromium, where view.js checks what can be seen on them.

Give it a number to try that many seeds of each kind of riddle.
"""
import html
import itertools
import re
from base64 import b64encode
from pathlib import Path

import chromium
import program
from program import GRADES, OPTIONS
from wording import FRUIT

EXTREMES = [
    ("hard", -2**63, ["-f", "-d"]),  # the longest name of a hard riddle
    ("medium", -2**63, ["-f", "-d"]),  # the longest name, beside "sheet 1 of 2"
    ("hard", 438, ["-d"]),  # four open fruit
    ("hard", 21, ["-f", "-d"]),  # a pan of twelve pieces, and five scales
    ("hard", 2563, []),  # a caption of 115 letters, which is wrapped
    ("hard", 18, ["-d"]),  # a sheet that's almost as tall as one can be
    ("medium", -2**63, ["-f", "-d", "-x"]),  # the longest name of all
    ("medium", 34, ["-f", "-x"]),  # the longest extra question
    ("medium", 5, ["-f", "-x"]),  # a last line that takes the answer to another sheet
]
WORKSHEETS = [
    ((3, 2, 1), 7, []),
    ((0, 12, 0), 999_900, ["-f", "-d"]),  # the longest question, whose answer is wrapped
]


def image(svg, attributes):
    return f"<img {attributes} src='data:image/svg+xml;base64,{b64encode(svg.encode()).decode()}'>"


def alone(thing, page):
    """Returns a picture of one thing on a clear ground, 60 square, with its origin at (30, 55)."""
    defs = re.search("<defs>.*</defs>", page, re.DOTALL)[0]
    opening = "<svg xmlns='http://www.w3.org/2000/svg' viewBox='-30 -55 60 60'>"
    return image(f"{opening}{defs}<use href='#{thing}'/></svg>", f"id='lone-{thing}'")


chromium.skip_if_missing()
for case in [*itertools.product(GRADES, program.seeds_to_try(1), OPTIONS), *EXTREMES]:
    program.make_riddle(*case)

# A worksheet's keys differ from those only by their numbers, so one with two digits will do.
for case in WORKSHEETS:
    program.make_worksheet(*case)
for key in Path().glob("worksheet-*-key*.svg"):
    if "-no10-" not in key.name:
        key.unlink()

# Each page is there twice: as markup, to measure, and as an image, for its pixels.
pages = {path.name: path.read_text() for path in sorted(Path().glob("*.svg"))}
body = [alone(thing, next(iter(pages.values()))) for thing in [*FRUIT, "unit"]]
body += [f"<section id='{name}'>{svg}{image(svg, '')}</section>" for name, svg in pages.items()]
script = Path(__file__).with_name("view.js").read_text()
Path("all.html").write_text(f"<!doctype html><body>{''.join(body)}<script>{script}</script>")

shown = chromium.run("--dump-dom", "all.html")
report = re.search("<body><pre>(.*)</pre></body>", shown, re.DOTALL)
assert report, "view.js didn't finish"
assert report[1] == f"looked at {len(pages)} pages", html.unescape(report[1])
