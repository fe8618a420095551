#!/usr/bin/env python3
"""Solves sheets from their SVG files alone, and compares each answer with the key's drawing.

It follows the spec's words and shares nothing with the program. It reads each scrap in every
possible way, and then tries every tree, with every set of mistakes that a lost copy could have.
"""
import functools
import glob
import itertools
import os
import random
import re
import shutil
import subprocess
import xml.etree.ElementTree as xml

SVG = "{http://www.w3.org/2000/svg}"
LEVELS = ["easy", "medium", "hard", "expert"]
PASSAGES = [
    "It was the best of times, it was the worst of times, it was the age of wisdom, it was the age "
    "of foolishness, it was the epoch of belief, it was the epoch of incredulity.",
    "one two three four five six seven eight nine ten eleven twelve 13 14 15 16 17",
    "Row, row, row your boat — gently down the stream! Merrily, merrily: life is but a dream. "
    "Day by day <b>Tom</b> & \"Zoë\" had had ]]> enough of {that} song, and sang no more.",
    "row your boat " * 7,
    "בראשית ברא אלהים את השמים ואת הארץ והארץ היתה תהו ובהו וחשך על פני תהום ורוח אלהים מרחפת",
]


def groups(name, kind):
    pages = [xml.parse(path) for path in sorted(glob.glob(f"out/{name}-*.svg"))]
    return [group for page in pages for group in page.iterfind(f".//{SVG}g[@class='{kind}']")]


def texts(group):
    return ["".join(text.itertext()) for text in group.iter(SVG + "text")]


def readings(original, scrap):
    """Returns every set of mistakes that turns the original's words into the scrap's.

    It leaves out a set with needless mistakes, such as a swap of "had had", that change nothing.
    """
    old, new = ([re.sub(r"\W", "", word).lower() for word in words] for words in (original, scrap))

    @functools.cache
    def explain(i, j):
        if i == len(old):
            return [frozenset()] if j == len(new) else []
        steps = [(None, 1, [old[i]]), ("dropped", 1, []), ("repeated", 1, [old[i]] * 2)]
        if i + 1 < len(old):
            steps.append(("swapped", 2, [old[i + 1], old[i]]))
        found = [
            rest | {(i, verb)} if verb else rest
            for verb, used, written in steps
            if new[j : j + len(written)] == written
            for rest in explain(i + used, j + len(written))
        ]
        return [each for each in found if not any(other < each for other in found)]

    return explain(0, 0)


def trees(mistakes):
    """Yields each choice of parents in which mistakes are kept, added to and made just once."""
    copies = [name for name in mistakes if name != "O"]
    choices = [[other for other in mistakes if mistakes[other] < mistakes[name]] for name in copies]
    for choice in itertools.product(*choices):
        parents = dict(zip(copies, choice))
        made = [each for name in copies for each in mistakes[name] - mistakes[parents[name]]]
        if len(made) == len(set(made)) and ("X" not in mistakes or choice.count("X") >= 2):
            yield parents, mistakes


def solutions(survivors):
    # A lost copy has a surviving child, so its mistakes are some of a survivor's.
    guesses = {
        frozenset(some)
        for mistakes in survivors.values()
        for size in range(1, len(mistakes))
        for some in itertools.combinations(mistakes, size)
    }
    families = [survivors] + [{**survivors, "X": guess} for guess in guesses]
    return [tree for family in families for tree in trees(family)]


def drawn_tree():
    """Follows the key's lines, and returns each copy's parent and the cards on its branch."""
    tops, bottoms = {}, {}
    for node in groups("key", "node"):
        x, y, radius = (int(node.find(SVG + "circle").get(name)) for name in ("cx", "cy", "r"))
        tops[f"{x},{y - radius}"] = bottoms[f"{x},{y + radius}"] = texts(node)[0]
    tree = {}
    for branch in groups("key", "branch"):
        points = branch.find(SVG + "polyline").get("points").split()
        tree[tops[points[-1]]] = (bottoms[points[0]], texts(branch))
    return tree


def drawn_table():
    """Returns, for each row of the key's table, who has its mistake and whether they made it."""
    last_page = xml.parse(max(glob.glob("out/key-*.svg")))
    table = last_page.find(f".//{SVG}g[@class='row']/..")
    letters = {text.get("x"): text.text for text in table.findall(SVG + "text")}
    return [
        {letters[dot.get("cx")]: dot.get("fill") != "none" for dot in row.iter(SVG + "circle")}
        for row in groups("key", "row")
    ]


def card(lines, number, mistake):
    at, verb = mistake
    words = " ".join(lines).split()
    line_numbers = [row for row, line in enumerate(lines, 1) for _ in line.split()]
    end = at + (2 if verb == "swapped" else 1)
    changed = words[at:end][::-1] * (2 if verb == "repeated" else 1)
    quote = words[:at][-1:] + changed + words[end:][:1]
    return [f"{number} · {verb} in line {line_numbers[at]}", " ".join(quote)]


def check(passage, level, seed):
    command = [os.environ["PROGRAM"], "--out", "out", "--level", level, "--seed", str(seed)]
    subprocess.run(command, input=passage.encode(), stdout=subprocess.DEVNULL, check=True)

    # A scrap has its letter, and then a number and some words for each line.
    scraps = {texts(scrap)[0]: texts(scrap)[2::2] for scrap in groups("sheet", "manuscript")}
    assert "OABCDEFGH".startswith("".join(scraps)), "the scraps are in the order of their letters"
    assert " ".join(scraps["O"]).split() == passage.split(), "O is the passage"

    survivors = {}
    for name, lines in scraps.items():
        found = readings(passage.split(), " ".join(lines).split())
        assert len(found) == 1, f"{name} has these readings: {found}"
        survivors[name] = found[0]

    found = solutions(survivors)
    assert len(found) == 1, f"these trees fit: {found}"
    parents, mistakes = found[0]
    assert ("X" in parents) == (level in ("hard", "expert")), "the harder levels lose a copy"

    numbered = sorted(set().union(*mistakes.values()))
    expected = {}
    for name, parent in parents.items():
        own = sorted(mistakes[name] - mistakes[parent])
        cards = [card(scraps["O"], numbered.index(each) + 1, each) for each in own]
        expected[name] = (parent, sum(cards, []))
    assert drawn_tree() == expected, f"the key has {drawn_tree()}, and not {expected}"
    assert drawn_table() == [
        {name: each not in mistakes[parents[name]] for name in survivors if each in survivors[name]}
        for each in numbered
    ], "the key's table matches the scraps"
    shutil.rmtree("out")


def main():
    for seed, level in itertools.product(range(10), LEVELS):
        # Few different words make it likely that mistakes will look like other mistakes.
        babble = " ".join(random.Random(seed).choices("a b c d e f g h".split(), k=60))
        for passage in PASSAGES + [babble]:
            try:
                check(passage, level, seed)
            except Exception:
                print(f"--level {level} --seed {seed}: {passage}")
                raise


main()
