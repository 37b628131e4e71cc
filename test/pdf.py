"""Reads a PDF file that Chromium printed. printout.py uses this. Lengths are in millimeters."""
import re
import zlib
from collections import namedtuple

Page = namedtuple("Page", "letters")


def stream(body):
    return zlib.decompress(body.split(b"stream\n", 1)[1]).decode("latin-1")


def alphabet(table):
    """Returns the letters that each of a font's glyphs stands for."""
    found = {}
    for first, last, code in re.findall(r"^<(\w+)> (?:<(\w+)> )?<(\w+)>$", table.split("endcodespace")[1], re.M):
        for offset in range(int(last or first, 16) - int(first, 16) + 1):
            letters = (int(code, 16) + offset).to_bytes(len(code) // 2, "big")
            found[int(first, 16) + offset] = letters.decode("utf-16-be")
    return found


def read_page(page, objects):
    follow = lambda key, body: stream(objects[re.search(rb"/%s (\d+) 0 R" % key, body)[1]])
    fonts = {
        name.decode(): alphabet(follow(b"ToUnicode", objects[number]))
        for name, number in re.findall(rb"(/F\d+) (\d+) 0 R", page)
    }

    letters = ""
    for *operands, operator in map(str.split, follow(b"Contents", page).splitlines()):
        if operator == "Tf":
            font = fonts[operands[0]]
        elif operator == "Tj":
            letters += "".join(font[int(glyph, 16)] for glyph in re.findall(r"\w{4}", operands[-1]))
    return Page(letters)


def pages(path):
    objects = dict(re.findall(rb"^(\d+) 0 obj\n(.*?)\nendobj$", path.read_bytes(), re.M | re.S))
    return [read_page(body, objects) for body in objects.values() if body.startswith(b"<</Type /Page\n")]
