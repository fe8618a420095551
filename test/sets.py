#!/usr/bin/env python3
"""Solves each sheet of a set, and checks all that the set's other pages say against that answer."""
import collections
import itertools
import re

from support.checks import settings, solve_and_check
from support.harness import PAPERS, booklets_of, make_pages, make_set, pages_of
from support.samples import FOX, LEVELS, PASSAGES, POEMS
from support.svg import SVG, Pages, texts

TITLE = "Tom & <Jerry>"


def without_header(page, number):
    rest, found = re.subn(f"<text [^>]*>Puzzle {number}</text>", "", page)
    assert found == 1, f"a page of puzzle {number} has its number {found} times"
    return rest


def check_puzzle(files, number, passage, level, *options):
    """Checks that a puzzle is the one that its seed makes alone. Returns its seed and solution."""
    drawn = [pages_of(files, f"{number:02}-{name}") for name in ("sheet", "key")]
    seed = int(re.search(r">Sheet · [\w ·]+ · seed (\S+) ·", drawn[0][0])[1])
    for pages, alone in zip(drawn, make_pages(passage, level, seed, *options), strict=True):
        assert [without_header(page, number) for page in pages] == alone
    return seed, solve_and_check(passage, level, seed, "--verse" in options)


def read_pages(files, name, label):
    """Returns the pages of answers or hints, once their title and footers are checked."""
    pages = Pages(pages_of(files, name))
    assert texts(pages[0])[1] == TITLE
    for number, page in enumerate(pages, 1):
        assert texts(page)[-1] == f"{name.title()} · {label} · page {number} of {len(pages)}"
    return pages


def read_table(page):
    """Returns the text in each cell of a table, going by where its lines are drawn."""
    [table] = page.iterfind(f".//{SVG}g[{SVG}text='Seed']")
    rules = table.findall(SVG + "line")
    columns, rows = (
        list(itertools.pairwise(sorted({int(rule.get(end)) for rule in rules})))
        for end in ("x2", "y2")
    )
    places = [
        (int(text.get("x")), int(text.get("y")), text.text) for text in table.iter(SVG + "text")
    ]
    return [
        [
            " ".join(words for x, y, words in places if left < x < right and top < y < bottom)
            for left, right in columns
        ]
        for top, bottom in rows
    ]


def check_answers(pages, puzzles):
    rows = []
    for page in pages:
        headings, *below = read_table(page)
        assert headings[:2] == ["Puzzle", "Seed"] and headings[2:] == sorted(set(headings[2:]))
        rows += [dict(zip(headings, row)) for row in below]
    assert rows == [
        {"Puzzle": str(number), "Seed": str(seed), **solution.parents}
        for number, (seed, solution) in enumerate(puzzles.items(), 1)
    ]


def expected_slips(number, solution):
    """Returns all the words on each of a puzzle's slips."""
    def listed(noun, counts):
        return [f"{noun} {name}: {n} mistake{'s' * (n > 1)}" for name, n in sorted(counts)]

    line_numbers = [row for row, line in enumerate(solution.lines, 1) for _ in line.split()]
    different = set().union(*solution.mistakes.values())
    by_line = collections.Counter(line_numbers[at] for at, _ in different)
    scraps = sorted(set(solution.parents) - {"X"})
    first = next(scrap for scrap in scraps if solution.parents[scrap] != "X")
    parent = solution.parents[first].replace("O", "O, the original")
    hints = [
        ["Across all the scraps, these lines have this many different mistakes:"]
        + listed("Line", by_line.items()),
        ["Each scrap has this many mistakes, counting any that it inherited:"]
        + listed("Scrap", [(scrap, len(solution.mistakes[scrap])) for scrap in scraps]),
        [f"Scrap {first} was copied from {parent}."],
    ]
    return [[f"Puzzle {number} · Hint {at}", *words] for at, words in enumerate(hints, 1)]


def check_hints(pages, puzzles):
    slips = []
    for page in pages:
        slips += map(texts, page.iterfind(f".//{SVG}g[@class='slip']"))
        assert len(slips) % 3 == 0, "a puzzle's slips are on one page"
    assert slips == [
        slip
        for number, solution in enumerate(puzzles.values(), 1)
        for slip in expected_slips(number, solution)
    ]


frames = {}  # What each HTML file has besides its pages.


def check_booklets(files, count, paper):
    """Each has its pages as they are, and the rest is the same for any set, so it tells nothing."""
    booklets = booklets_of(files, count)
    for reader, (booklet, pages) in enumerate(booklets):
        frame, found, rest = booklet.partition("".join(pages))
        assert found and not rest and frames.setdefault((reader, paper), frame) == frame
        assert not re.search(r"<svg|<script|src=|href=|url\(|@import", frame)
    assert len(files) == sum(1 + len(pages) for _, pages in booklets), "there are no other files"


def check(passage, level, seed, count, paper, is_verse=False):
    options = ["--paper", paper, "--title", TITLE] + ["--verse"] * is_verse
    files = make_set(passage, level, seed, count, *options)
    puzzles = dict(
        check_puzzle(files, number, passage, level, *options) for number in range(1, count + 1)
    )
    answers = {frozenset(solution.parents.items()) for solution in puzzles.values()}
    assert len(answers) == count, "two puzzles have the same answer"

    seeds = f"seeds {seed} to {list(puzzles)[-1]}" if count > 1 else f"seed {seed}"
    label = f"{settings(level, is_verse)} · {seeds}"
    check_answers(read_pages(files, "answers", label), puzzles)
    check_hints(read_pages(files, "hints", label), puzzles)
    check_booklets(files, count, paper)


def main():
    cases = [(FOX, "easy", 1, 30, "a4"), (FOX, "easy", 0, 60, "letter")]
    cases += [(FOX, "medium", 2**63 - 1, 3, "a4"), (FOX, "medium", -(2**63), 1, "a4")]
    for turn, level in enumerate(LEVELS):
        for seed, passage in enumerate(PASSAGES, turn):
            cases.append((passage, level, 10 * seed, 6, list(PAPERS)[seed % 2]))
        for seed, poem in enumerate(POEMS, turn):
            cases.append((poem, level, 10 * seed, 3, list(PAPERS)[seed % 2], True))

    for case in cases:
        try:
            check(*case)
        except Exception:
            print(case)
            raise


main()
