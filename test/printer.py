#!/usr/bin/env python3
"""Has Chromium print each page on its paper, and checks that it takes just one sheet."""
import pathlib
import re

from support.harness import PAPERS, chromium, make_pages, skip_without_chromium
from support.samples import LEVELS, PASSAGES


def print_on(paper, margin, page):
    """Returns the width and height of each sheet that comes out, to the nearest millimeter."""
    setup = f"<style>@page {{ size: {paper}; margin: {margin} }}</style></svg>"
    chromium("page.svg", page.replace("</svg>", setup), "--print-to-pdf=page.pdf")
    sizes = re.findall(rb"/MediaBox \[0 0 (\S+) (\S+)\]", pathlib.Path("page.pdf").read_bytes())
    return [tuple(round(float(points) * 25.4 / 72) for points in size) for size in sizes]


def main():
    skip_without_chromium()
    for paper, size in PAPERS.items():
        for level, margin in zip(LEVELS, ["0", "1cm"] * 2):
            sheet, key = make_pages(PASSAGES[0], level, 1, "--paper", paper)
            for page in sheet + key:
                printed = print_on(paper, margin, page)
                assert printed == [tuple(map(round, size))], f"{level} on {paper} takes {printed}"


main()
