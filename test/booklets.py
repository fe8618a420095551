#!/usr/bin/env python3
"""Has Chromium draw and print a set's HTML files, and compares them with its SVG files."""
import json
import pathlib
import re
import zlib

from support.harness import PAPERS, booklets_of, chromium, make_set, measure, skip_without_chromium
from support.samples import FOX, GENESIS, PASSAGES
from support.svg import numbers

TITLE = "</title></svg><script>alert('&amp;')</script> <!-- \f\x01\r\x85  two\tspaces"
TALL = " ".join(map(str, range(100, 700)))  # Its scraps are too tall for either paper.

# For each page, this gives whether it's parsed as its SVG file is.
COMPARE = """
const parse = file => new DOMParser().parseFromString(file, "image/svg+xml").documentElement;
document.body.textContent = JSON.stringify([...document.querySelectorAll("svg")].map(
  (page, at) => page.isEqualNode(parse(files[at]))));
"""


def picture(name, contents):
    # Chromium rounds the size of an SVG to whole pixels if it's in HTML, and otherwise doesn't.
    rounded = contents.replace('width="210mm" height="297mm"', 'width="840px" height="1188px"')
    flags = ["--screenshot=picture.png", "--window-size=840,1188", "--hide-scrollbars"]
    chromium(name, rounded, *flags)
    return pathlib.Path("picture.png").read_bytes()


def check_drawing(booklet, pages):
    files = json.dumps(pages).replace("<", r"\u003c")
    assert measure([booklet], f"const files = {files}; {COMPARE}") == [True] * len(pages)
    assert picture("booklet.html", booklet) == picture("page.svg", pages[0])


def printed_sheets(booklet):
    """Yields each sheet's size, and the size and place of the white rectangle behind its page.

    The rectangle's size is in the page's own units, and the rest is in millimeters.
    """
    chromium("booklet.html", booklet, "--print-to-pdf=booklet.pdf")
    pdf = pathlib.Path("booklet.pdf").read_bytes()
    for size, number in re.findall(rb"/MediaBox \[0 0 (.*?)\].*?/Contents (\d+)", pdf, re.S):
        start = re.search(rb"\n%s 0 obj.*?stream\n" % number, pdf, re.S).end()
        drawing = zlib.decompressobj().decompress(pdf[start:]).decode("latin-1")
        background = re.search(r"0 0 (\S+ \S+) re\nf", drawing)
        scale, left, top = 25.4 / 72, 0, 0
        for at, matrix in enumerate(re.findall("(.*) cm", drawing[: background.start()])):
            across, _, _, down, x, y = numbers(matrix)
            assert abs(abs(down) / across - 1) < 0.001, "the page keeps its proportions"
            if at > 0:  # The first one just turns the sheet's y axis over.
                left, top = left + scale * x, top + scale * y
            scale *= across

        width, height = numbers(background[1])
        place = left, top, left + scale * width, top + scale * height
        yield [side * 25.4 / 72 for side in numbers(size.decode())], (width, height), place


def check_printing(booklet, pages, paper, margin):
    """Each page is whole on its own sheet, and as large as the printer's margins allow."""
    setup = f"<style>@page {{ margin: {margin}mm }}</style>" if margin else ""
    for page, (sheet, size, place) in zip(pages, printed_sheets(booklet + setup), strict=True):
        assert list(map(round, sheet)) == list(map(round, PAPERS[paper])), f"it's on {sheet}"
        width, height = numbers(re.search('viewBox="0 0 (.*?)"', page)[1])
        assert abs(size[0] - width) < 0.1 and abs(size[1] - height) < 0.1, "it's the same page"

        left, top, right, bottom = place
        gaps = [gap - margin for gap in (left, top, sheet[0] - right, sheet[1] - bottom)]
        assert min(gaps) > -0.5, f"the page is cut off, at {place}"
        assert min(gaps[0] + gaps[2], gaps[1] + gaps[3]) < 1, f"the page is too small, at {place}"


def main():
    skip_without_chromium()
    for passage, level in [(PASSAGES[2], "expert"), (GENESIS, "easy")]:
        for booklet, pages in booklets_of(make_set(passage, level, 1, 2, "--title", TITLE), 2):
            check_drawing(booklet, pages)

    for paper in PAPERS:
        for passage, level, count, margin in [
            (FOX, "easy", 30, 0), (TALL, "expert", 2, 0), (TALL, "easy", 1, 10),
        ]:
            files = make_set(passage, level, 1, count, "--paper", paper)
            for booklet, pages in booklets_of(files, count):
                check_printing(booklet, pages, paper, margin)


main()
