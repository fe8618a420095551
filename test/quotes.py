#!/usr/bin/env python3
"""Has Chromium draw puzzles with words of all lengths, and checks that the key can be read.

It also repeats layout.py's checks, with the widths that the texts really have.
"""
import itertools
import random
import string
import xml.etree.ElementTree as xml

from support import geometry
from support.harness import PAPERS, make_pages, make_set, measure, report, skip_without_chromium
from support.samples import ARABIC, DIGITS, GERMAN, HEBREW, LATIN, LEVELS, direction_of
from support.svg import SVG

# For each text of each page, this gives where its words are drawn, and its natural width.
MEASURE = r"""
const texts = [...document.querySelectorAll("svg")].map(page => [...page.querySelectorAll("text")]);
const places = texts.map(page => page.map(text => !text.closest(".mistake, .row") ? [] :
  [...text.textContent.matchAll(/\S+/g)].map(word => text.getExtentOfChar(word.index).x)));
texts.flat().forEach(text => text.removeAttribute("textLength"));
document.body.textContent = JSON.stringify(texts.map((page, p) =>
  page.map((text, t) => ({ places: places[p][t], natural: text.getComputedTextLength() }))));
"""


def letters(first, last):
    return list(filter(str.isalpha, map(chr, range(ord(first), ord(last) + 1))))


# After those that Times has come Armenian, Georgian, Inuktitut, Lao, Tifinagh, N'Ko and Chinese.
ALPHABETS = [string.ascii_lowercase, string.ascii_uppercase, "mwMW", "iljt", DIGITS] + [
    letters(*ends) for ends in "àž αω ая АЯ את اي աֆ აჰ ᐁᖽ ກຮ ⴰⵧ ߊߪ 一丿".split()
]

# A line can be far wider than most in its script, if it has only these.
ALPHABETS += "שקמאת סעפרבל سشصضطظ سشصطلامنة љњмф ωψώ ΜΉЉŴ ǅǆ խպա ᙶᙵᙲᙱ ᚏᚔᚊᚅ".split()


def passages():
    yield GERMAN
    rng = random.Random(1)
    mixtures = [[HEBREW] * 8 + [LATIN, DIGITS], [LATIN] * 8 + [ARABIC, DIGITS]]
    mixtures += [[LATIN, symbols] for symbols in ("😀", "→©", "½Ⅷ")]
    for alphabets in [[alphabet] for alphabet in ALPHABETS] + mixtures:
        for longest in (8, 14, 40):
            yield " ".join(
                "".join(rng.choices(rng.choice(alphabets), k=rng.randint(2, longest)))
                for _ in range(45)
            )


def problems(svg, measured, paper, direction):
    root = xml.fromstring(svg)
    drawn = dict(zip(root.iter(SVG + "text"), measured, strict=True))
    page = geometry.Page(root, lambda text: drawn[text]["natural"])
    yield from geometry.problems(page, paper)

    for group in page.groups("mistake", "row"):
        labels = 1 if group.get("class") == "mistake" else 2
        for line in group.findall(SVG + "text")[labels:]:
            words, box, places = geometry.words_of(line), page.box(line), drawn[line]["places"]
            share = (box.right - box.left) / drawn[line]["natural"]
            if " " in words and share < 0.75:
                yield f"{words!r} is squeezed to {share:.0%}"
            in_order = sorted(places, reverse=direction == "rtl")
            if line.get("direction") != direction or places != in_order:
                yield f"{words!r} doesn't read {direction}"


def main():
    skip_without_chromium()
    cases, choices = [], itertools.cycle(itertools.product(PAPERS, LEVELS))
    for seed, (passage, (paper, level)) in enumerate(zip(passages(), choices)):
        command = f"--level {level} --seed {seed} --paper {paper}: {passage}"
        sheet, key = make_pages(passage, level, seed, "--paper", paper)
        cases += [(svg, paper, direction_of(passage.split()), command) for svg in sheet + key]

    # These sets have the longest seeds, and the highest numbers of puzzles and of lines.
    for paper, count, words in [("a4", 60, 60), ("letter", 2, 1000)]:
        passage = " ".join(f"w{number}" for number in range(words))
        files = make_set(passage, "expert", -(2**63), count, "--paper", paper)
        names = [name for name in files if name.startswith(("answers", "hints", "60-"))]
        cases += [(files[name], paper, "ltr", f"--count {count}: {name}") for name in names]

    drawn = measure([svg for svg, *_ in cases], MEASURE)
    failures = [
        f"{command}\n{problem}"
        for (svg, paper, direction, command), measured in zip(cases, drawn, strict=True)
        if (problem := next(problems(svg, measured, paper, direction), None))
    ]
    report(failures, len(cases), "pages")


main()
