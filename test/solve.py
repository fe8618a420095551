#!/usr/bin/env python3
"""Solves sheets of prose and verse at every level, and compares each answer with its pages."""
import itertools
import random

from support.checks import solve_and_check
from support.samples import LEVELS, PASSAGES, POEMS, as_poem


def main():
    for seed, level in itertools.product(range(10), LEVELS):
        # Few different words make it likely that mistakes will look like other mistakes.
        babble = " ".join(random.Random(seed).choices("a b c d e f g h".split(), k=60))
        cases = [(passage, False) for passage in PASSAGES + [babble]]
        cases += [(poem, True) for poem in POEMS + [as_poem(babble, random.Random(seed))]]
        for passage, is_verse in cases:
            try:
                solve_and_check(passage, level, seed, is_verse)
            except Exception:
                print(f"--level {level} --seed {seed}{' --verse' * is_verse}: {passage!r}")
                raise


main()
