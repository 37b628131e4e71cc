#!/usr/bin/env python3
"""Checks the built program's worksheets against the riddles that it makes one at a time.

A slow model chooses from those by the rules in NOTES.md, and tries every renaming to find twins.
All that's printed and saved has to match its choice. Give it a number to try that many seeds.
"""
import functools
import itertools
import re
from collections import namedtuple

import paper
import program
import wording
from program import OPTIONS, STEP_COUNTS, sheet_paths
from reading import SVG, load, load_sheets, read_key, read_page
from wording import LETTERS

PREMISE = (
    "These scales balance. Within a riddle, fruits of the same kind weigh the same. "
    "Each riddle has its own weights."
)

# `spare` lists the distraction's letter, if there is one.
Riddle = namedtuple("Riddle", "name scales asked measure answer spare step_count first_step")


@functools.cache
def alone(grade, seed, *flags):
    name, printed = program.make_riddle(grade, seed, flags, folder="alone")
    sheets = load_sheets(f"alone/{name}-key")
    paper.check_key(sheets)
    _, (opening, *steps, end, _) = read_key(sheets)
    [(asked, filling)] = end.scales
    [(measure, answer)] = filling.items()
    spare = [label for label, look in zip(opening.labels, opening.looks) if look == "spare"]
    first_step = re.search(r"^1\. (.*)", printed, re.M)[1]
    return Riddle(name, opening.scales[:-1], asked, measure, answer, spare, len(steps), first_step)


def shape(riddle):
    """Returns what the riddle has in common with its twins, and with no others."""
    needed = [scale for letter, scale in zip(LETTERS, riddle.scales) if letter not in riddle.spare]
    fruit = {thing for pan in sum(needed, (riddle.asked,)) for thing in pan} - {"unit"}

    def renamed(order):
        names = {"unit": -1, **{thing: number for number, thing in enumerate(order)}}
        pan = lambda held: sorted((names[thing], count) for thing, count in held.items())
        return names[riddle.measure], pan(riddle.asked), sorted(sorted(map(pan, one)) for one in needed)

    return min(map(renamed, itertools.permutations(fruit)))


def may_follow(earlier, riddle):
    posed = lambda one: (wording.question(one.asked, one.measure), one.answer)
    is_repeated = any(posed(one) == posed(riddle) or shape(one) == shape(riddle) for one in earlier)
    return not is_repeated and not (earlier and earlier[-1].answer == riddle.answer)


def choose(mix, seed, flags):
    chosen = []
    for (grade, (fewer, more)), count in zip(STEP_COUNTS.items(), mix):
        for step_count in [fewer] * (count - count // 2) + [more] * (count // 2):
            riddles = (alone(grade, tried, *flags) for tried in itertools.count(1000 * seed))
            suited = (riddle for riddle in riddles if riddle.step_count == step_count)
            chosen.append(next(riddle for riddle in suited if may_follow(chosen, riddle)))
    return chosen


def answer_lines(name, riddles):
    yield f"Answers for {name}"
    for number, riddle in enumerate(riddles, 1):
        solved = wording.balance(riddle.asked, wording.times({riddle.measure: 1}, riddle.answer))
        yield f"No. {number} ({riddle.name}, {riddle.step_count} steps): {solved}."
        yield from (f"   Scale {letter} is a distraction." for letter in riddle.spare)
        yield f"   First step: {riddle.first_step}"


def check_keys(name, riddles):
    for number, riddle in enumerate(riddles, 1):
        numbered = [path.read_text() for path in sheet_paths(f"{name}-no{number}-key")]
        plain = [path.read_text() for path in sheet_paths(f"alone/{riddle.name}-key")]
        assert all(sheet.count(f">No. {number}: Riddle {riddle.name} (") == 1 for sheet in numbered)
        assert [sheet.replace(f"No. {number}: ", "") for sheet in numbered] == plain


def check_answers(name, lines):
    sheet = load(f"{name}-answers.svg")
    [shown] = read_page(sheet)
    assert shown.words.split() == " ".join(lines).split()
    letters = paper.smallest_letters(sheet)
    assert paper.is_legible(paper.TEACHER, *paper.size(sheet), paper.CLOSEST_PIECES, letters)


def divided(sheet):
    """Returns the elements of the sheet's heading, and then those from each line across it."""
    parts = [[]]
    for element in sheet:
        if element.get("d", "").endswith(f"h{paper.size(sheet)[0] - 2 * paper.MARGIN}"):
            parts.append([])
        parts[-1].append(element)
    return parts


def blank_count(elements):
    return sum(element.get("class") == "blank" for element in elements)


def check_paper(sheets):
    for sheet in sheets:
        assert not paper.is_scaled(sheet)
        measures = paper.closest_pieces(sheet), paper.smallest_letters(sheet)
        assert paper.is_legible(paper.PUPIL, *paper.size(sheet), *measures), "a sheet prints too small"

    # Going by the next sheet, a riddle takes the room from its own line to the one after it.
    for sheet, following in zip(sheets, sheets[1:]):
        lines = [int(re.match(r"M\d+ (\d+)", part[0].get("d"))[1]) for part in divided(following)[1:]]
        last_line = max(int(text.get("y")) for text in divided(following)[0] if text.get("y"))
        room = lines[1] - lines[0] if lines[1:] else paper.size(following)[1] - paper.MARGIN - last_line
        width, height = paper.size(sheet)
        measures = paper.CLOSEST_PIECES, paper.WEIGHT_LETTERS
        assert not paper.is_legible(paper.PUPIL, width, height + room, *measures), "the next would have fitted"


def check_pupils(name, seed, riddles):
    """The sheets have these words and no others, so they give nothing away."""
    sheets = load_sheets(f"{name}-pupils")
    check_paper(sheets)
    shown = []
    for number, sheet in enumerate(sheets, 1):
        heading, *parts = divided(sheet)
        which_sheet = f"Worksheet {seed}, sheet {number} of {len(sheets)}"
        assert [section.words for section in read_page(heading)] == [f"{which_sheet} Name {PREMISE}"]
        assert sheet.find(SVG + "title").text == "Fruit on the Scales"
        assert all(blank_count(part) == 1 for part in [heading, *parts])
        shown += parts

    assert len(shown) == len(riddles)
    for number, (part, riddle) in enumerate(zip(shown, riddles), 1):
        posed, foot = read_page(part)
        assert posed.words == f"No. {number} {wording.question(riddle.asked, riddle.measure)}"
        assert posed.scales == [*riddle.scales, (riddle.asked, {})]
        assert posed.labels == [*LETTERS[:len(riddle.scales)], "Question"]
        assert posed.looks == ["plain"] * len(riddle.scales) + ["question"]
        assert (foot.words, foot.scales) == ("Answer", [])


def audit(mix, seed, flags):
    name, printed = program.make_worksheet(mix, seed, flags)
    riddles = choose(mix, seed, flags)
    lines = list(answer_lines(name, riddles))
    assert printed.splitlines() == [*lines, f"Saved {name}-pupils*.svg, with its answers and keys."]
    check_keys(name, riddles)
    check_answers(name, lines)
    check_pupils(name, seed, riddles)


usual = itertools.product([(12, 0, 0), (1, 3, 2)], program.seeds_to_try(2), OPTIONS)
largest = ((0, 0, 12), 999_999, ["-f", "-d"])
program.check_each(audit, [*usual, largest])
