"""Measures sheets as they'd print on A4, from their SVG."""
import itertools
import math
import re
from collections import namedtuple

from reading import SVG

# In millimeters, a point, and what upright A4 has inside 10 mm margins.
POINT = 25.4 / 72
PRINTED_WIDTH, PRINTED_HEIGHT = 190, 277

# In the pictures' own units.
TITLE_ROOM, MARGIN = 90, 40
CLOSEST_PIECES = 40  # No two on a pan are ever drawn closer.
WEIGHT_LETTERS = 19  # A weight's number is the smallest lettering on a sheet.

# How far apart a pan's pieces have to print, and how large the lettering, for whoever reads a sheet.
Reader = namedtuple("Reader", "millimeters_apart points")
TEACHER = Reader(millimeters_apart=4.5, points=6)
PUPIL = Reader(millimeters_apart=6.5, points=8)


def size(sheet):
    return tuple(map(int, sheet.get("viewBox").split()[2:]))


def closest_pieces(sheet):
    pans = sheet.iterfind(f".//{SVG}g[@class='pan']")
    piles = [[(int(use.get("x")), int(use.get("y"))) for use in pan.iter(SVG + "use")] for pan in pans]
    pairs = (pair for pile in piles for pair in itertools.combinations(pile, 2))
    return min((math.dist(*pair) for pair in pairs), default=math.inf)


def smallest_letters(sheet):
    sizes = dict(re.findall(r"^\.?(\w+) \{.*font-size: (\d+)px", sheet.find(SVG + "style").text, re.M))
    classes = {name for text in sheet.iter(SVG + "text") for name in text.get("class").split()}
    return min(int(sizes[name]) for name in classes | {"text"} if name in sizes)


def millimeters_per_unit(width, height):
    return min(PRINTED_WIDTH / width, PRINTED_HEIGHT / height)


def is_legible(reader, width, height, spacing, letters):
    unit = millimeters_per_unit(width, height)
    return spacing * unit >= reader.millimeters_apart and letters * unit >= reader.points * POINT


def is_scaled(sheet):
    groups = [group for card in sheet.iterfind(SVG + "g") for group in card.iter(SVG + "g")]
    return any("scale" in group.get("transform", "") for group in groups)


def parts(sheet):
    """Returns the elements of the opening, each step and the answer, of those on this sheet."""
    found = []
    for element in [one for one in sheet if one.tag in (SVG + "text", SVG + "g")][2:]:
        is_heading = element.get("class") == "heading"
        if not found or (is_heading and found[-1][-1].get("class") != "heading"):
            assert is_heading, "a sheet begins in the middle of a part"
            found.append([])
        found[-1].append(element)
    return found


def bottom(element):
    if element.tag == SVG + "text":
        return int(element.get("y"))
    top = re.fullmatch(r"translate\(\d+ (\d+)\)", element.get("transform"))[1]
    return int(top) + int(element.find(SVG + "rect").get("height"))


def check_key(sheets):
    spacing, letters = min(map(closest_pieces, sheets)), min(map(smallest_letters, sheets))
    for sheet in sheets:
        assert not is_scaled(sheet), "a card is scaled"
        assert is_legible(TEACHER, *size(sheet), spacing, letters), "a sheet prints too small"
        assert all(any(one.tag == SVG + "g" for one in part) for part in parts(sheet)), "no picture"
        assert bottom(parts(sheet)[-1][-1]) + MARGIN == size(sheet)[1]

    # A sheet is sized for CLOSEST_PIECES, even if its own are further apart.
    for sheet, following in zip(sheets, sheets[1:]):
        width, height = size(sheet)
        longer = height + bottom(parts(following)[0][-1]) - TITLE_ROOM
        assert not is_legible(TEACHER, width, longer, CLOSEST_PIECES, letters), "the next part would have fitted"
