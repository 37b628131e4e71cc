#!/usr/bin/env python3
"""Checks the built program's pictures against the spec, from the SVG files alone.

It counts what's drawn, and uses linear algebra where the program searches for rival weights.
Give it a number to try that many seeds of each kind of riddle.
"""
import itertools
import os
import re
import subprocess
import sys
from collections import Counter
from fractions import Fraction
from xml.etree import ElementTree

SVG = "{http://www.w3.org/2000/svg}"
STEP_COUNTS = {"easy": (2, 3), "medium": (4, 5), "hard": (6, 7)}


def read_pan(group):
    pan = Counter(use.get("href")[1:] for use in group.iter(SVG + "use"))
    numbers = [int(text.text) for text in group.iter(SVG + "text") if text.get("class") == "number"]
    assert len(numbers) == pan["unit"]
    pan["unit"] = sum(numbers)
    return +pan


def read_page(path):
    """Returns the scales, as pairs of pans, and the page's text."""
    root = ElementTree.parse(path).getroot()
    scales = []
    for group in root.iterfind(f".//{SVG}g[@class='scale']"):
        left, right = map(read_pan, group.iterfind(f"{SVG}g[@class='pan']"))
        beam = group.find(SVG + "line")
        assert (beam.get("y1") == beam.get("y2")) == bool(right), "only an empty pan tilts a scale"
        scales.append((left, right))
    return scales, " ".join(text.text or "" for text in root.iter(SVG + "text"))


def times(pan, copies):
    return Counter({thing: count * copies for thing, count in pan.items()})


def rank(scales):
    things = sorted({thing for left, right in scales for thing in left + right})
    rows = [[Fraction(left[thing] - right[thing]) for thing in things] for left, right in scales]
    found = 0
    for column in range(len(things)):
        pivot = next((row for row in rows if row[column]), None)
        if pivot:
            rows.remove(pivot)
            rows = [[x - y * row[column] / pivot[column] for x, y in zip(row, pivot)] for row in rows]
            found += 1
    return found


def implies(scales, conclusion):
    return rank(scales + [conclusion]) == rank(scales)


def step_between(before, after):
    """Returns a pattern for the caption of the one step that turns one row into the next."""
    [index] = [index for index in range(len(before)) if before[index] != after[index]]
    old, new = before[index], after[index]
    name = "the question's pan" if index == len(before) - 1 else "scale " + "ABCDE"[index]
    lost = old[0] - new[0]
    if lost and all(new[side] + lost == old[side] for side in (0, 1)):
        return f"Remove [^.]* from both pans of {name}"
    for groups in range(2, 13):
        if all(times(new[side], groups) == old[side] for side in (0, 1)):
            return f"Share each pan of {name} into {groups} equal"

    [side] = [side for side in (0, 1) if old[side] != new[side]]
    for source in before[:index] + before[index + 1:-1]:
        for (given, gained), copies in itertools.product((source, source[::-1]), range(1, 13)):
            is_there = not times(given, copies) - old[side]
            if is_there and old[side] - times(given, copies) + times(gained, copies) == new[side]:
                return f"On (the {('left', 'right')[side]} pan of )?{name}, swap"
    raise AssertionError("not one of the three steps")


def shows_answer(row, measure):
    *scales, (asked, _) = row
    opposite = [other for scale in scales for pan, other in (scale, scale[::-1]) if pan == asked]
    return any(set(pan) == {measure} for pan in [asked, *opposite])


def has_room(pan):
    return sum(pan.values()) - pan["unit"] + bool(pan["unit"]) <= 12 and pan["unit"] <= 99


def changes_to(index, row, measure):
    """Yields what one step that keeps the habits in NOTES.md can make of the scale `row[index]`."""
    left, right = scale = row[index]
    if left & right:
        yield left - right, right - left
        return

    for groups in range(2, 13):
        if right and all(count % groups == 0 for pan in scale for count in pan.values()):
            yield tuple(Counter({thing: pan[thing] // groups for thing in pan}) for pan in scale)

    sources = [source for source in row[:index] + row[index + 1:-1] if not source[0] & source[1]]
    for given, gained in sources + [source[::-1] for source in sources]:
        for side, pan in enumerate(scale):
            copies = 1
            while measure not in given and not times(given, copies) - pan:
                swapped = pan - times(given, copies) + times(gained, copies)
                if has_room(swapped):
                    yield (swapped, right) if side == 0 else (left, swapped)
                copies += 1


def rows_after(row, measure):
    for index in range(len(row)):
        for scale in changes_to(index, row, measure):
            yield row[:index] + [scale] + row[index + 1:]


def frozen(row):
    return tuple(frozenset(pan.items()) for scale in row for pan in scale)


def has_key_within(step_count, start, measure):
    rows = [start]
    for _ in range(step_count):
        reached = (after for row in rows for after in rows_after(row, measure))
        rows = {frozen(row): row for row in reached}.values()
        if any(shows_answer(row, measure) for row in rows):
            return True
    return shows_answer(start, measure)


def audit(grade, seed, flags):
    name = "".join([f"{grade}-{seed}", *flags])
    command = [os.environ["PROGRAM"], "--grade", grade, "--seed", str(seed), *flags]
    subprocess.run(command, check=True, stdout=subprocess.DEVNULL, timeout=60)
    riddle, _ = read_page(f"{name}-riddle.svg")
    (*drawn, solved), text = read_page(f"{name}-key.svg")
    *scales, (asked, empty) = riddle
    assert len(scales) >= 2 and not empty and solved[0] == asked and len(solved[1]) == 1

    listed = re.findall(r"(\w+) (\d+)", text.split("Hidden weights:")[1])
    weights = {"unit": 1, **{fruit: int(weight) for fruit, weight in listed}}
    assert min(weights.values()) >= 1
    for scale in drawn + [solved]:
        left, right = (sum(weights[thing] * count for thing, count in pan.items()) for pan in scale)
        assert left == right or not scale[1], "a level scale has unequal totals"

    assert implies(scales, solved), "the scales don't determine the answer"
    spare = ["ABCDE"[i] for i in range(len(scales)) if implies(scales[:i] + scales[i + 1:], solved)]
    assert spare == re.findall(r"Scale (.) is a distraction", text)
    assert len(spare) == flags.count("-d")

    rows = [drawn[at:at + len(riddle)] for at in range(0, len(drawn), len(riddle))]
    assert rows[0] == riddle and len(rows) - 1 in STEP_COUNTS[grade]
    for number in range(1, len(rows)):
        assert re.search(rf" {number}\. {step_between(rows[number - 1], rows[number])}", text)
    last = (rows[-1][-1][0], solved[1])
    assert last[0] == last[1] or last in rows[-1] or last[::-1] in rows[-1], "the key stops short"

    [measure] = solved[1]
    for before, after in zip(rows, rows[1:]):
        assert after in rows_after(before, measure), "a step breaks a habit"
    assert not has_key_within(len(rows) - 2, riddle, measure), "there's a shorter key"


seed_count = int(sys.argv[1]) if len(sys.argv) > 1 else 10
for case in itertools.product(STEP_COUNTS, range(seed_count), ([], ["-f"], ["-d"], ["-f", "-d"])):
    try:
        audit(*case)
    except Exception:
        print("failed on", *case, file=sys.stderr)
        raise
