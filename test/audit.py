#!/usr/bin/env python3
"""Checks the built program's pictures against the spec, from the SVG files alone.

It counts what's drawn, and uses linear algebra where the program searches for rival weights.
Every word on the pages, and all that's printed, has to be true of those counts.
Give it a number to try that many seeds of each kind of riddle. Each is made with and without -x.
"""
import itertools
import re
from collections import Counter
from fractions import Fraction

import paper
import program
import wording
from program import GRADES, OPTIONS, STEP_COUNTS
from reading import Section, load, load_sheets, read_key, read_page
from wording import FRUIT, LETTERS, times


def rank(scales):
    things = sorted({thing for left, right in scales for thing in left + right})
    rows = [[Fraction(left[thing] - right[thing]) for thing in things] for left, right in scales]
    found = 0
    for column in range(len(things)):
        pivot = next((row for row in rows if row[column]), None)
        if pivot:
            rows.remove(pivot)
            rows = [[x - y * row[column] / pivot[column] for x, y in zip(row, pivot)] for row in rows]
            found += 1
    return found


def implies(scales, conclusion):
    return rank(scales + [conclusion]) == rank(scales)


def shows_answer(row, measure):
    *scales, (asked, _) = row
    opposite = [other for scale in scales for pan, other in (scale, scale[::-1]) if pan == asked]
    return any(set(pan) == {measure} for pan in [asked, *opposite])


def has_room(pan):
    return sum(pan.values()) - pan["unit"] + bool(pan["unit"]) <= 12 and pan["unit"] <= 99


def changes_to(index, row, measure):
    """Yields what one step that keeps the habits in NOTES.md can make of the scale `row[index]`."""
    left, right = scale = row[index]
    if left & right:
        yield left - right, right - left
        return

    for groups in range(2, 13):
        if right and all(count % groups == 0 for pan in scale for count in pan.values()):
            yield tuple(Counter({thing: pan[thing] // groups for thing in pan}) for pan in scale)

    sources = [source for source in row[:index] + row[index + 1:-1] if not source[0] & source[1]]
    for given, gained in sources + [source[::-1] for source in sources]:
        for side, pan in enumerate(scale):
            copies = 1
            while measure not in given and not times(given, copies) - pan:
                swapped = pan - times(given, copies) + times(gained, copies)
                if has_room(swapped):
                    yield (swapped, right) if side == 0 else (left, swapped)
                copies += 1


def rows_after(row, measure):
    for index in range(len(row)):
        for scale in changes_to(index, row, measure):
            yield row[:index] + [scale] + row[index + 1:]


def frozen(row):
    return tuple(frozenset(pan.items()) for scale in row for pan in scale)


def has_key_within(step_count, start, measure):
    rows = [start]
    for _ in range(step_count):
        reached = (after for row in rows for after in rows_after(row, measure))
        rows = {frozen(row): row for row in reached}.values()
        if any(shows_answer(row, measure) for row in rows):
            return True
    return shows_answer(start, measure)


def check_key(rows, solved, weights):
    assert min(weights.values()) >= 1
    for scale in sum(rows, [solved]):
        left, right = (sum(weights[thing] * count for thing, count in pan.items()) for pan in scale)
        assert left == right or not scale[1], "a level scale has unequal totals"

    [measure] = solved[1]
    for before, after in zip(rows, rows[1:]):
        assert after in rows_after(before, measure), "not a step that keeps the habits"
    assert shows_answer(rows[-1], measure), "the key stops short"
    assert not has_key_within(len(rows) - 2, rows[0], measure), "there's a shorter key"


def with_distraction(row, opening):
    """Puts the distraction, which a step doesn't redraw, back into that step's row."""
    if "spare" not in opening.looks:
        return row
    at = opening.looks.index("spare")
    cards = (now[:at] + [was[at]] + now[at:] for now, was in zip(row[1:], opening[1:]))
    return Section(row.words, *cards)


def check_captions(rows, end, spare):
    """Checks each row's labels, marks and caption against the scales above and below it."""
    letters = list(LETTERS[:len(rows[0].scales) - 1])
    unmarked = ["spare" if letter in spare else "plain" for letter in letters] + ["question"]
    assert rows[0].looks == unmarked
    assert all(row.labels == letters + ["Question"] for row in rows)
    for number, (before, row) in enumerate(zip(rows, rows[1:]), 1):
        true = [
            (f"{number}. {caption}", [marks.get(at, look) for at, look in enumerate(unmarked)])
            for caption, marks in wording.steps_between(before.scales, row.scales)
        ]
        assert (row.words, row.looks) in true, f"{row.words} {row.looks} isn't one of {true}"

    assert (end.labels, end.looks) == (["Question"], ["solved"])
    assert end.words in wording.conclusions(rows[-1].scales, *end.scales), end.words


def extra_for(needed, asked, measure, weights):
    """Returns the extra question as a level scale, or None if no kind gives one that has one answer."""
    kinds = {kind for left, right in needed for kind in left + right} - {*asked, measure, "unit"}
    for kind in sorted(kinds, key=weights.get, reverse=True):
        pan = asked + Counter({kind: 4})
        extra = pan, Counter({measure: sum(weights[fruit] * pan[fruit] for fruit in pan)})
        if implies(needed, extra):
            return extra
    return None


def audit(grade, seed, flags):
    """Returns the key's rows, which have the scales, the first question and the steps."""
    name, printed = program.make_riddle(grade, seed, flags)
    given, posed, foot = read_page(load(f"{name}-riddle.svg"))
    sheets = load_sheets(f"{name}-key")
    paper.check_key(sheets)
    titles, (*rows, end, hidden) = read_key(sheets)
    rows[1:] = [with_distraction(row, rows[0]) for row in rows[1:]]
    scales, [(asked, empty)], [solved] = given.scales, posed.scales, end.scales
    [measure] = solved[1]
    assert len(scales) >= 2 and not empty and solved[0] == asked
    assert rows[0].scales == scales + posed.scales and len(rows) - 1 in STEP_COUNTS[grade]

    listing = hidden.words.split(".")[0]
    weights = {fruit: int(weight) for fruit, weight in re.findall(r"(\w+) (\d+)", listing)}
    check_key([row.scales for row in rows], solved, {"unit": 1, **weights})

    shown = sum(sum(scales, solved), Counter())
    assert ("unit" in shown) == (measure == "unit") == ("-f" not in flags)
    assert implies(scales, solved), "the scales don't determine the answer"
    spare = [LETTERS[i] for i in range(len(scales)) if implies(scales[:i] + scales[i + 1:], solved)]
    assert len(spare) == flags.count("-d")

    extra_questions, extra_answers = [], []
    if "-x" in flags:
        needed = [scale for letter, scale in zip(LETTERS, scales) if letter not in spare]
        extra = extra_for(needed, asked, measure, weights)
        for kind in extra[0] - asked if extra else []:
            assert all(pan[kind] < 4 for scale in scales for pan in scale), "it can be read off a scale"
        extra_questions, *extra_answers = wording.extra_lines(extra)

    # The pupil's page has these words and no others, so it gives nothing away.
    question = wording.question(asked, measure)
    premise = "These scales balance. Fruits of the same kind weigh the same."
    assert given.words == f"Fruit on the Scales Name {premise}"
    assert given.labels == list(LETTERS[:len(scales)]) and set(given.looks) == {"plain"}
    assert (posed.words, posed.labels) == (question, [None])
    assert foot.words == " ".join(["Answer", *(f"{line} Answer" for line in extra_questions), name])

    grading = f"({grade}, {len(rows) - 1} steps)"
    opening = "Every scale is needed."
    if spare:
        opening = f"Scale {spare[0]} is a distraction. It balances, but it isn't needed."
    heading = f"Fruit on the Scales: the key Riddle {name} {grading}"
    places = [f", sheet {number} of {len(titles)}" for number in range(1, len(titles) + 1)]
    assert titles == ([heading + place for place in places] if len(titles) > 1 else [heading])
    assert rows[0].words == f"{question} {opening}"
    check_captions(rows, end, spare)

    listed = {fruit: weights[fruit] for fruit in FRUIT if fruit in shown}
    assert measure == "unit" or listed[measure] == 1
    as_listed = {fruit: (Counter([fruit]), Counter({measure: listed[fruit]})) for fruit in listed}
    open_fruit = [fruit for fruit in listed if not implies(scales, as_listed[fruit])]
    assert hidden.words == " ".join([wording.hidden_weights(listed, measure, open_fruit), *extra_answers])

    stated = [f"Scale {LETTERS[i]}: {wording.balance(*scale)}." for i, scale in enumerate(scales)]
    key = [f"Key {grading}", opening, *(section.words for section in [*rows[1:], end, hidden])]
    key_files = f"the key's sheets, {name}-key*.svg" if len(titles) > 1 else f"{name}-key.svg"
    saved = f"Saved {name}-riddle.svg and {key_files}."
    lines = [f"Riddle {name}", *stated, question, *extra_questions, *key, saved]
    assert printed.split() == " ".join(lines).split()
    return rows


def audit_both_ways(grade, seed, flags):
    assert audit(grade, seed, flags) == audit(grade, seed, [*flags, "-x"]), "-x changed the riddle"


program.check_each(audit_both_ways, itertools.product(GRADES, program.seeds_to_try(10), OPTIONS))
