#!/usr/bin/env python3
"""Checks the built program's pictures against the spec, from the SVG files alone.

It counts what's drawn, and uses linear algebra where the program searches for rival weights.
Every word on the pages, and all that's printed, has to be true of those counts.
Give it a number to try that many seeds of each kind of riddle. Each is made with and without -x.
"""
import itertools
import re
from collections import Counter

import paper
import program
import wording
from program import GRADES, OPTIONS, STEP_COUNTS
from reading import Section, load, load_sheets, read_key, read_page
from reasoning import extra_for, has_key_within, implies, rows_after, shows_answer
from wording import FRUIT, LETTERS


def with_distraction(row, opening):
    """Puts the distraction, which a step doesn't redraw, back into that step's row."""
    if "spare" not in opening.looks:
        return row
    at = opening.looks.index("spare")
    cards = (now[:at] + [was[at]] + now[at:] for now, was in zip(row[1:], opening[1:]))
    return Section(row.words, *cards)


class Riddle:
    """What one run prints and draws, and what follows from the scales that it draws."""

    def __init__(self, grade, seed, flags):
        self.grade, self.flags = grade, flags
        self.name, self.printed = program.make_riddle(grade, seed, flags)

        # The sections of the pupil's page, and of the key, whose rows are its opening and its steps.
        self.given, self.posed, self.foot = read_page(load(f"{self.name}-riddle.svg"))
        self.sheets = load_sheets(f"{self.name}-key")
        self.titles, (opening, *steps, self.end, self.hidden) = read_key(self.sheets)
        self.rows = [opening, *(with_distraction(row, opening) for row in steps)]

        self.scales = self.given.scales
        [(self.asked, _)] = self.posed.scales
        [self.solved] = self.end.scales
        [self.measure] = self.solved[1]
        self.shown = sum(sum(self.scales, self.solved), Counter())
        listing = self.hidden.words.split(".")[0]
        self.weights = {fruit: int(weight) for fruit, weight in re.findall(r"(\w+) (\d+)", listing)}

        lettered = dict(zip(LETTERS, self.scales))
        without = lambda letters: [lettered[one] for one in lettered if one not in letters]
        self.spare = [letter for letter in lettered if implies(without([letter]), self.solved)]
        self.extra, self.extra_questions, self.extra_answers = None, [], []
        if "-x" in flags:
            self.extra = extra_for(without(self.spare), self.asked, self.measure, self.weights)
            self.extra_questions, *self.extra_answers = wording.extra_lines(self.extra)

        self.question = wording.question(self.asked, self.measure)
        self.grading = f"({grade}, {len(steps)} steps)"


def check_scales(riddle):
    assert 2 <= len(riddle.scales) <= len(LETTERS)
    assert not riddle.posed.scales[0][1] and riddle.solved[0] == riddle.asked
    assert ("unit" in riddle.shown) == (riddle.measure == "unit") == ("-f" not in riddle.flags)
    assert implies(riddle.scales, riddle.solved), "the scales don't determine the answer"
    assert len(riddle.spare) == riddle.flags.count("-d")
    for kind in riddle.extra[0] - riddle.asked if riddle.extra else []:
        assert all(pan[kind] < 4 for scale in riddle.scales for pan in scale), "it can be read off a scale"


def check_totals(riddle):
    weights = {"unit": 1, **riddle.weights}
    assert min(weights.values()) >= 1
    for scale in sum((row.scales for row in riddle.rows), [riddle.solved]):
        left, right = (sum(weights[thing] * count for thing, count in pan.items()) for pan in scale)
        assert left == right or not scale[1], "a level scale has unequal totals"


def check_steps(riddle):
    rows, measure = [row.scales for row in riddle.rows], riddle.measure
    assert rows[0] == riddle.scales + riddle.posed.scales
    assert len(rows) - 1 in STEP_COUNTS[riddle.grade]
    for before, after in zip(rows, rows[1:]):
        assert after in rows_after(before, measure), "not a step that keeps the habits"
    assert shows_answer(rows[-1], measure), "the key stops short"
    assert not has_key_within(len(rows) - 2, rows[0], measure), "there's a shorter key"


def check_page(riddle):
    """The pupil's page has these words and no others, so it gives nothing away."""
    given, posed = riddle.given, riddle.posed
    premise = "These scales balance. Fruits of the same kind weigh the same."
    assert given.words == f"Fruit on the Scales Name {premise}"
    assert given.labels == list(LETTERS[:len(riddle.scales)]) and set(given.looks) == {"plain"}
    assert (posed.words, posed.labels) == (riddle.question, [None])
    extra = [f"{line} Answer" for line in riddle.extra_questions]
    assert riddle.foot.words == " ".join(["Answer", *extra, riddle.name])


def check_titles(riddle):
    heading, count = f"Fruit on the Scales: the key Riddle {riddle.name} {riddle.grading}", len(riddle.sheets)
    numbered = [f"{heading}, sheet {number} of {count}" for number in range(1, count + 1)]
    assert riddle.titles == (numbered if count > 1 else [heading])


def check_captions(riddle):
    """Checks each row's labels, marks and caption against the scales above and below it."""
    rows, end, spare = riddle.rows, riddle.end, riddle.spare
    assert rows[0].words == f"{riddle.question} {wording.opening(spare)}"
    letters = list(LETTERS[:len(rows[0].scales) - 1])
    unmarked = ["spare" if letter in spare else "plain" for letter in letters] + ["question"]
    assert rows[0].looks == unmarked
    assert all(row.labels == letters + ["Question"] for row in rows)
    for number, (before, row) in enumerate(zip(rows, rows[1:]), 1):
        true = [
            (f"{number}. {caption}", [marks.get(at, look) for at, look in enumerate(unmarked)])
            for caption, marks in wording.steps_between(before.scales, row.scales)
        ]
        assert (row.words, row.looks) in true, f"{row.words} {row.looks} isn't one of {true}"

    assert (end.labels, end.looks) == (["Question"], ["solved"])
    assert end.words in wording.conclusions(rows[-1].scales, *end.scales), end.words


def check_hidden_weights(riddle):
    measure = riddle.measure
    listed = {fruit: riddle.weights[fruit] for fruit in FRUIT if fruit in riddle.shown}
    assert measure == "unit" or listed[measure] == 1
    as_listed = {fruit: (Counter([fruit]), Counter({measure: listed[fruit]})) for fruit in listed}
    open_fruit = [fruit for fruit in listed if not implies(riddle.scales, as_listed[fruit])]
    lines = [wording.hidden_weights(listed, measure, open_fruit), *riddle.extra_answers]
    assert riddle.hidden.words == " ".join(lines)


def check_printed(riddle):
    name = riddle.name
    stated = [f"Scale {LETTERS[i]}: {wording.balance(*scale)}." for i, scale in enumerate(riddle.scales)]
    captions = [section.words for section in [*riddle.rows[1:], riddle.end, riddle.hidden]]
    key = [f"Key {riddle.grading}", wording.opening(riddle.spare), *captions]
    key_files = f"the key's sheets, {name}-key*.svg" if len(riddle.sheets) > 1 else f"{name}-key.svg"
    saved = f"Saved {name}-riddle.svg and {key_files}."
    lines = [f"Riddle {name}", *stated, riddle.question, *riddle.extra_questions, *key, saved]
    assert riddle.printed.split() == " ".join(lines).split()


def audit(riddle):
    check_scales(riddle)
    check_totals(riddle)
    check_steps(riddle)
    check_page(riddle)
    paper.check_key(riddle.sheets)
    check_titles(riddle)
    check_captions(riddle)
    check_hidden_weights(riddle)
    check_printed(riddle)


def audit_both_ways(grade, seed, flags):
    plain, with_extra = Riddle(grade, seed, flags), Riddle(grade, seed, [*flags, "-x"])
    audit(plain)
    audit(with_extra)

    # The key's rows have the scales, the first question and the steps.
    assert plain.rows == with_extra.rows, "-x changed the riddle"


program.check_each(audit_both_ways, itertools.product(GRADES, program.seeds_to_try(10), OPTIONS))
