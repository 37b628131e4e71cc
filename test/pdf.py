"""Reads a PDF file that Chromium printed. Lengths are in millimeters."""
import math
import re
import zlib
from collections import namedtuple

from paper import POINT

# `letters` has all that's printed, in order, and `smallest` is the size of the least of them.
# `ground` is the box around the first thing that's filled, which is a sheet's white background.
# `frame` is the box that the sheet is cropped to.
Page = namedtuple("Page", "width height letters smallest ground frame")
Box = namedtuple("Box", "left bottom right top")


def stream(body):
    return zlib.decompress(body.split(b"stream\n", 1)[1]).decode("latin-1")


def alphabet(table):
    """Returns the letters that each of a font's glyphs stands for."""
    found = {}
    for first, last, code in re.findall(r"^<(\w+)> (?:<(\w+)> )?<(\w+)>$", table.split("endcodespace")[1], re.M):
        for offset in range(int(last or first, 16) - int(first, 16) + 1):
            letters = (int(code, 16) + offset).to_bytes(len(code) // 2, "big")
            found[int(first, 16) + offset] = letters.decode("utf-16-be")
    return found


def within(outer, a, b, c, d, x, y):
    """Returns the matrix that applies the six numbers, and then `outer`."""
    turned = lambda u, v: (u * outer[0] + v * outer[2], u * outer[1] + v * outer[3])
    across, up = turned(x, y)
    return *turned(a, b), *turned(c, d), across + outer[4], up + outer[5]


def placed(matrix, x, y, width, height):
    across, _, _, up, x, y = within(matrix, width, 0, 0, height, x, y)
    return Box(min(x, x + across), min(y, y + up), max(x, x + across), max(y, y + up))


def read_page(page, objects):
    follow = lambda key, body: stream(objects[re.search(rb"/%s (\d+) 0 R" % key, body)[1]])
    fonts = {
        name.decode(): alphabet(follow(b"ToUnicode", objects[number]))
        for name, number in re.findall(rb"(/F\d+) (\d+) 0 R", page)
    }

    letters, smallest, ground, frame = "", math.inf, None, None
    matrices = [(POINT, 0, 0, POINT, 0, 0)]
    for *operands, operator in map(str.split, follow(b"Contents", page).splitlines()):
        if operator == "q":
            matrices.append(matrices[-1])
        elif operator == "Q":
            matrices.pop()
        elif operator == "cm":
            matrices[-1] = within(matrices[-1], *map(float, operands))
        elif operator == "re":
            rectangle = placed(matrices[-1], *map(float, operands))
        elif operator == "f":
            ground = ground or rectangle
        elif operands == ["W*"]:
            frame = frame or rectangle
        elif operator == "Tf":
            font = fonts[operands[0]]
            smallest = min(smallest, float(operands[1]) * math.hypot(*matrices[-1][2:4]))
        elif operator == "Tj":
            letters += "".join(font[int(glyph, 16)] for glyph in re.findall(r"\w{4}", operands[-1]))

    width, height = map(float, re.search(rb"/MediaBox \[0 0 (\S+) (\S+)\]", page).groups())
    return Page(width * POINT, height * POINT, letters, smallest, ground, frame)


def pages(path):
    objects = dict(re.findall(rb"^(\d+) 0 obj\n(.*?)\nendobj$", path.read_bytes(), re.M | re.S))
    return [read_page(body, objects) for body in objects.values() if body.startswith(b"<</Type /Page\n")]
