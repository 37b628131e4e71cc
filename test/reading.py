"""Reads the words and the scales back out of the program's SVG files, by counting what's drawn."""
from collections import Counter, namedtuple
from xml.etree import ElementTree

import program

SVG = "{http://www.w3.org/2000/svg}"
NOTES = {"changed": "changed", "source": "used for the swap", "spare": "not needed"}

# The words above some cards, and each card's scale, label and look. A scale is a pair of pans.
Section = namedtuple("Section", "words scales labels looks")


def load(path):
    return ElementTree.parse(path).getroot()


def load_sheets(stem):
    return [load(path) for path in program.sheet_paths(stem)]


def read_pan(group):
    pan = Counter(use.get("href")[1:] for use in group.iter(SVG + "use"))
    numbers = [int(text.text) for text in group.iter(SVG + "text") if text.get("class") == "number"]
    assert len(numbers) == pan["unit"]
    pan["unit"] = sum(numbers)
    return +pan


def read_scale(group):
    left, right = map(read_pan, group.iterfind(f"{SVG}g[@class='pan']"))
    beam = group.find(SVG + "line")
    assert (beam.get("y1") == beam.get("y2")) == bool(right), "only an empty pan tilts a scale"
    return left, right


def read_card(card, section):
    [scale] = card.iterfind(f".//{SVG}g[@class='scale']")
    label, note = (text.text for text in card.iterfind(SVG + "text"))
    look = card.find(SVG + "rect").get("class").removeprefix("card ")
    assert note == NOTES.get(look)
    section.scales.append(read_scale(scale))
    section.labels.append(label)
    section.looks.append(look)


def read_page(elements):
    """Returns the page's sections, from the top."""
    sections = []
    for element in elements:
        if element.tag == SVG + "text":
            if not sections or sections[-1].scales:
                sections.append(Section([], [], [], []))
            sections[-1].words.append(element.text)
        elif element.tag == SVG + "g":
            for card in element.iter(SVG + "g"):
                if card.find(SVG + "rect") is not None:
                    read_card(card, sections[-1])
    return [section._replace(words=" ".join(section.words)) for section in sections]


def read_key(sheets):
    """Returns the title of each of a key's sheets, and the sections of them all."""
    titles, sections = [], []
    for sheet in sheets:
        title = sheet.findall(SVG + "text")[:2]
        titles.append(" ".join(text.text for text in title))
        sections += read_page(element for element in sheet if element not in title)
    return titles, sections
