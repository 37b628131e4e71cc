"""Measures sheets as they'd print on A4, from their SVG. audit.py and lessons.py use this."""
import itertools
import math
import re

SVG = "{http://www.w3.org/2000/svg}"
POINT = 25.4 / 72
TITLE_ROOM, MARGIN = 90, 40


def size(sheet):
    return tuple(map(int, sheet.get("viewBox").split()[2:]))


def closest_pieces(sheet):
    pans = sheet.iterfind(f".//{SVG}g[@class='pan']")
    piles = [[(int(use.get("x")), int(use.get("y"))) for use in pan.iter(SVG + "use")] for pan in pans]
    pairs = (pair for pile in piles for pair in itertools.combinations(pile, 2))
    return min((math.dist(*pair) for pair in pairs), default=math.inf)


def smallest_letters(sheet):
    sizes = dict(re.findall(r"^\.?(\w+) \{.*font-size: (\d+)px", sheet.find(SVG + "style").text, re.M))
    classes = {name for text in sheet.iter(SVG + "text") for name in text.get("class").split()}
    return min(int(sizes[name]) for name in classes | {"text"} if name in sizes)


def is_legible(width, height, spacing, letters, apart=4.5, points=6):
    millimeters = min(190 / width, 277 / height)
    return spacing * millimeters >= apart and letters * millimeters >= points * POINT


def is_scaled(sheet):
    groups = [group for card in sheet.iterfind(SVG + "g") for group in card.iter(SVG + "g")]
    return any("scale" in group.get("transform", "") for group in groups)


def parts(sheet):
    """Returns the elements of the opening, each step and the answer, of those on this sheet."""
    found = []
    for element in [one for one in sheet if one.tag in (SVG + "text", SVG + "g")][2:]:
        is_heading = element.get("class") == "heading"
        if not found or (is_heading and found[-1][-1].get("class") != "heading"):
            assert is_heading, "a sheet begins in the middle of a part"
            found.append([])
        found[-1].append(element)
    return found


def bottom(element):
    if element.tag == SVG + "text":
        return int(element.get("y"))
    top = re.fullmatch(r"translate\(\d+ (\d+)\)", element.get("transform"))[1]
    return int(top) + int(element.find(SVG + "rect").get("height"))


def check(sheets):
    spacing, letters = min(map(closest_pieces, sheets)), min(map(smallest_letters, sheets))
    for sheet in sheets:
        assert not is_scaled(sheet), "a card is scaled"
        assert is_legible(*size(sheet), spacing, letters), "a sheet prints too small"
        assert all(any(one.tag == SVG + "g" for one in part) for part in parts(sheet)), "no picture"
        assert bottom(parts(sheet)[-1][-1]) + MARGIN == size(sheet)[1]

    # Some keys have no pieces as close as 40, but their sheets are sized as though they had.
    for sheet, following in zip(sheets, sheets[1:]):
        width, height = size(sheet)
        longer = height + bottom(parts(following)[0][-1]) - TITLE_ROOM
        assert not is_legible(width, longer, 40, letters), "the next part would have fitted"
