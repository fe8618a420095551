#!/usr/bin/env python3
"""Checks that nothing on a page is in the way, at every level, on both papers and in sets.

It needs no browser, so it takes a text to be as narrow as it could well be.
"""
import itertools
import sys
import xml.etree.ElementTree as xml

from support.geometry import UNITS_PER_MM, Page, problems
from support.harness import PAPERS, make_pages, make_set, pages_of
from support.samples import FOX, GERMAN, LEVELS, PASSAGES, POEMS


def check(passage, level, seed, *options):
    drawn, command = {}, " ".join(["--level", level, "--seed", str(seed), *options])
    for paper in PAPERS:
        sheet, key = make_pages(passage, level, seed, "--paper", paper, *options)
        pages = [Page(xml.fromstring(svg)) for svg in sheet + key]
        for page in pages:
            for problem in problems(page, paper):
                sys.exit(f"{command} --paper {paper}: {passage}\n{problem}")
        drawn[paper] = [list(map(xml.tostring, block)) for page in pages for block in page.blocks]
    assert drawn["a4"] == drawn["letter"], f"{command}: the papers differ"


def check_set(passage, level, count):
    for paper in PAPERS:
        command = f"--level {level} --count {count} --paper {paper}"
        files = make_set(passage, level, 1, count, "--paper", paper)
        pages = {name: Page(xml.fromstring(files[name])) for name in files if name.endswith(".svg")}
        for name, page in pages.items():
            for problem in problems(page, paper):
                sys.exit(f"{command}: {name}\n{problem}")

        # Blocks are 4 mm apart, and end at least 16 mm above the paper's edge.
        for page, following in itertools.pairwise(pages_of(pages, "hints")):
            left_over = page.height - page.box(page.blocks).bottom - (4 + 16) * UNITS_PER_MM
            slips = following.box(following.blocks[0])
            assert left_over < slips.bottom - slips.top, f"{command}: more hints would fit"


def main():
    check(FOX, "easy", 1)
    check_set(FOX, "easy", 40)
    for level in LEVELS:
        check_set(PASSAGES[0], level, 6)
        for seed, passage in enumerate(PASSAGES * 3):
            check(passage, level, seed)

        # This is long enough to have two tall cards on one branch.
        for seed in range(3):
            check(f"{GERMAN} " * 4, level, seed)

        # These scraps fill a page, are too tall for US Letter, and are too tall for either paper.
        for count in (400, 470, 520):
            check(" ".join(map(str, range(100, 100 + count))), level, count)

        for seed, poem in enumerate(POEMS):
            check(poem, level, seed, "--verse")

        # It's only the gaps that make these scraps too tall for US Letter, and then for either.
        for count in (24, 26):
            check("\n\n".join(map(str, range(100, 100 + count))), level, count, "--verse")


main()
