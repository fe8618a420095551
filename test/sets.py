#!/usr/bin/env python3
"""Solves each sheet of a set, and checks all that the set's other pages say against that answer."""
import re

import solve
from harness import PAPERS, make_pages, make_set, pages_of
from layout import FOX
from solve import LEVELS, PASSAGES


def without_header(page, number):
    rest, found = re.subn(f"<text [^>]*>Puzzle {number}</text>", "", page)
    assert found == 1, f"a page of puzzle {number} has its number {found} times"
    return rest


def check_puzzle(files, number, passage, level, *options):
    """Checks that a puzzle is the one that its seed makes alone. Returns its seed and solution."""
    drawn = [pages_of(files, f"{number:02}-{name}") for name in ("sheet", "key")]
    seed = int(re.search(r">Sheet · \w+ · seed (\S+) ·", drawn[0][0])[1])
    for pages, alone in zip(drawn, make_pages(passage, level, seed, *options), strict=True):
        assert [without_header(page, number) for page in pages] == alone
    return seed, solve.check(passage, level, seed)


def check(passage, level, seed, count, paper):
    options = ["--paper", paper, "--title", "Tom & <Jerry>"]
    files = make_set(passage, level, seed, count, *options)
    puzzles = dict(
        check_puzzle(files, number, passage, level, *options) for number in range(1, count + 1)
    )
    answers = {frozenset(solution.parents.items()) for solution in puzzles.values()}
    assert len(answers) == count, "two puzzles have the same answer"


def main():
    cases = [(FOX, "easy", 1, 30, "a4"), (FOX, "easy", 0, 60, "letter")]
    cases += [(FOX, "medium", 2**63 - 1, 3, "a4"), (FOX, "medium", -(2**63), 1, "a4")]
    for turn, level in enumerate(LEVELS):
        for seed, passage in enumerate(PASSAGES, turn):
            cases.append((passage, level, 10 * seed, 6, list(PAPERS)[seed % 2]))

    for case in cases:
        try:
            check(*case)
        except Exception:
            print(case)
            raise


main()
