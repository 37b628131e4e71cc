"""A slow model of what follows from some scales, and of the steps that can be taken with them.

A scale is a pair of pans. A row is a list of scales, whose last has the question and an empty pan.
"""
from collections import Counter
from fractions import Fraction

from wording import times


def rank(scales):
    things = sorted({thing for left, right in scales for thing in left + right})
    rows = [[Fraction(left[thing] - right[thing]) for thing in things] for left, right in scales]
    found = 0
    for column in range(len(things)):
        pivot = next((row for row in rows if row[column]), None)
        if pivot:
            rows.remove(pivot)
            rows = [[x - y * row[column] / pivot[column] for x, y in zip(row, pivot)] for row in rows]
            found += 1
    return found


def implies(scales, conclusion):
    return rank(scales + [conclusion]) == rank(scales)


def shows_answer(row, measure):
    *scales, (asked, _) = row
    opposite = [other for scale in scales for pan, other in (scale, scale[::-1]) if pan == asked]
    return any(set(pan) == {measure} for pan in [asked, *opposite])


def has_room(pan):
    return sum(pan.values()) - pan["unit"] + bool(pan["unit"]) <= 12 and pan["unit"] <= 99


def changes_to(index, row, measure):
    """Yields what one step that keeps the habits in NOTES.md can make of the scale `row[index]`."""
    left, right = scale = row[index]
    if left & right:
        yield left - right, right - left
        return

    for groups in range(2, 13):
        if right and all(count % groups == 0 for pan in scale for count in pan.values()):
            yield tuple(Counter({thing: pan[thing] // groups for thing in pan}) for pan in scale)

    sources = [source for source in row[:index] + row[index + 1:-1] if not source[0] & source[1]]
    for given, gained in sources + [source[::-1] for source in sources]:
        for side, pan in enumerate(scale):
            copies = 1
            while measure not in given and not times(given, copies) - pan:
                swapped = pan - times(given, copies) + times(gained, copies)
                if has_room(swapped):
                    yield (swapped, right) if side == 0 else (left, swapped)
                copies += 1


def rows_after(row, measure):
    for index in range(len(row)):
        for scale in changes_to(index, row, measure):
            yield row[:index] + [scale] + row[index + 1:]


def frozen(row):
    return tuple(frozenset(pan.items()) for scale in row for pan in scale)


def has_key_within(step_count, start, measure):
    rows = [start]
    for _ in range(step_count):
        reached = (after for row in rows for after in rows_after(row, measure))
        rows = {frozen(row): row for row in reached}.values()
        if any(shows_answer(row, measure) for row in rows):
            return True
    return shows_answer(start, measure)


def extra_for(needed, asked, measure, weights):
    """Returns the extra question as a level scale, or None if no kind gives one that has one answer."""
    kinds = {kind for left, right in needed for kind in left + right} - {*asked, measure, "unit"}
    for kind in sorted(kinds, key=weights.get, reverse=True):
        pan = asked + Counter({kind: 4})
        extra = pan, Counter({measure: sum(weights[fruit] * pan[fruit] for fruit in pan)})
        if implies(needed, extra):
            return extra
    return None
