"""Solves a puzzle from its texts. It follows the spec's words, and shares nothing with the program.

It reads each scrap in every possible way, and then tries every tree, with every set of mistakes
that a lost copy could have.
"""
import functools
import itertools
import re


def readings(original, scrap):
    """Returns every set of mistakes that turns the original's words into the scrap's.

    It leaves out a set with needless mistakes, such as a swap of "had had", that change nothing.
    """
    old, new = ([re.sub(r"\W", "", word).lower() for word in words] for words in (original, scrap))

    @functools.cache
    def explain(i, j):
        if i == len(old):
            return [frozenset()] if j == len(new) else []
        steps = [(None, 1, [old[i]]), ("dropped", 1, []), ("repeated", 1, [old[i]] * 2)]
        if i + 1 < len(old):
            steps.append(("swapped", 2, [old[i + 1], old[i]]))
        found = [
            rest | {(i, verb)} if verb else rest
            for verb, used, written in steps
            if new[j : j + len(written)] == written
            for rest in explain(i + used, j + len(written))
        ]
        return [each for each in found if not any(other < each for other in found)]

    return explain(0, 0)


def trees(mistakes):
    """Yields each choice of parents in which mistakes are kept, added to and made just once."""
    copies = [name for name in mistakes if name != "O"]
    choices = [[other for other in mistakes if mistakes[other] < mistakes[name]] for name in copies]
    for choice in itertools.product(*choices):
        parents = dict(zip(copies, choice))
        made = [each for name in copies for each in mistakes[name] - mistakes[parents[name]]]
        if len(made) == len(set(made)) and ("X" not in mistakes or choice.count("X") >= 2):
            yield parents, mistakes


def solutions(survivors):
    # A lost copy has a surviving child, so its mistakes are some of a survivor's.
    guesses = {
        frozenset(some)
        for mistakes in survivors.values()
        for size in range(1, len(mistakes))
        for some in itertools.combinations(mistakes, size)
    }
    families = [survivors] + [{**survivors, "X": guess} for guess in guesses]
    return [tree for family in families for tree in trees(family)]
