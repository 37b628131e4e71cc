#!/usr/bin/env python3
"""Prints worksheets' pupils' sheets in Chromium, with its default settings, and reads the paper.

It has to show the sheet's own words and no others. lessons.py checks that those give nothing away.
Give it a number to try that many seeds with each choice of options.
"""
import itertools
import unicodedata
from pathlib import Path

import chromium
import paper
import pdf
import program
from program import OPTIONS
from reading import SVG, load

PIXEL = 25.4 / 96  # Chromium rounds the paper and its margins to these.
EXTREMES = [
    ((3, 2, 1), 7, ["-d"]),  # a tall sheet, which the paper's height limits, and a short one
    ((3, 2, 1), 46, ["-f", "-d"]),  # a sheet that's almost as tall as one can be
    ((1, 0, 0), 999_999, []),  # a sheet that's alone, and leaves half of the paper empty
]


def check_words(page, sheet):
    drawn = "".join(text.text or "" for text in sheet.iter(SVG + "text"))
    printed = unicodedata.normalize("NFKC", page.letters)  # "fi" may be one glyph.
    assert printed == drawn, f"the paper also has {printed.replace(drawn, '')!r}"


def check_size(page, sheet):
    assert abs(page.width - 210) < PIXEL and abs(page.height - 297) < PIXEL, "it isn't upright A4"
    left, bottom, right, top = page.frame
    assert min(left, bottom, page.width - right, page.height - top) > 10 - PIXEL, "it's in a margin"

    # The proof in src/sheets.stet takes it that a sheet gets this much room.
    width, height = paper.size(sheet)
    left, bottom, right, top = page.ground
    scale = min((right - left) / width, (top - bottom) / height)
    assert scale >= paper.millimeters_per_unit(width, height), "it's shrunk more than it needs to be"
    assert paper.closest_pieces(sheet) * scale >= paper.PUPIL.millimeters_apart
    assert page.smallest >= paper.PUPIL.points * paper.POINT


def check(path):
    sheet, printed = load(path), path.with_suffix(".pdf")
    chromium.run(f"--print-to-pdf={printed}", path)
    [page] = pdf.pages(printed)
    check_words(page, sheet)
    check_size(page, sheet)


chromium.skip_if_missing()
for case in [*EXTREMES, *itertools.product([(1, 1, 1)], program.seeds_to_try(1), OPTIONS)]:
    program.make_worksheet(*case)

paths = sorted(Path().glob("*-pupils*.svg"))
assert Path("worksheet-7-e3-m2-h1-d-pupils.svg") in paths
program.check_each(check, [(path,) for path in paths])
