#!/usr/bin/env python3
"""Has Chromium draw sheets, and checks that a visitor would see what the program wrote.

The proofs and solve.py take a line's words in the order that they're typed. A browser reorders a
line that runs both ways, and gives it the width of whichever font has its letters.
"""
import random
import unicodedata

from support.harness import make_pages, measure, report, skip_without_chromium
from support.samples import (
    ARABIC, ARABIC_DIGITS, DIGITS, HEBREW, LATIN, LEVELS,
    all_alphabets, as_poem, direction_of, spell,
)
from support.solver import readings

SCRAP_WIDTH = 364
DIRECTION_MARKS = "\u061c\u200e\u200f\u202a\u202b\u202c\u202d\u202e\u2066\u2067\u2068\u2069"

# For each line of each manuscript, this gives its ends, and its words as typed and as drawn.
MEASURE = r"""
function measure(line) {
  const words = [...line.textContent.matchAll(/\S*?([\p{L}\p{N}]+)\S*/gu)].map(found => {
    const range = new Range(), start = found.index + found[0].indexOf(found[1]);
    range.setStart(line.firstChild, start);
    range.setEnd(line.firstChild, start + found[1].length);
    return { text: found[1], x: range.getBoundingClientRect().x };
  });
  const direction = line.getAttribute("direction"), way = direction == "rtl" ? -1 : 1;
  return {
    direction,
    left: line.getBBox().x,
    right: line.getBBox().x + line.getBBox().width,
    typed: words.map(word => word.text),
    drawn: words.sort((a, b) => way * (a.x - b.x)).map(word => word.text),
  };
}

document.body.textContent = JSON.stringify([...document.querySelectorAll("section")].map(sheet =>
  [...sheet.querySelectorAll(".manuscript")].map(scrap =>
    [...scrap.querySelectorAll("text[font-size='16']")].map(measure))));
"""


def two_script_passage(own, foreign):
    """Returns a passage that has a foreign word, one of its own and a number, again and again."""
    alphabets = [foreign, own, DIGITS, foreign, own, own, own] * 7
    return " ".join(spell(number, alphabet) for number, alphabet in enumerate(alphabets, 10))


def mixed_passage(rng):
    """Returns different words, which are mostly in one script."""
    own = rng.choice([LATIN, HEBREW, ARABIC])
    others = [LATIN, HEBREW, ARABIC, DIGITS, DIGITS, ARABIC_DIGITS]
    alphabets = [own] * 22 + rng.choices(others, k=20)
    rng.shuffle(alphabets)

    # Scribes keep off punctuated words where they can, so some passages have no others.
    forms = rng.choice([["{}"], ["{},"] * 6 + ["{}.", "{} —", "“{}”", "({}", "{})", "({})"]])

    # The last words leave room for every level's mistakes, wherever the others fell.
    return " ".join(
        rng.choice(forms).format(spell(number, alphabet))
        for number, alphabet in enumerate(alphabets + [own] * 20, 10)
    )


def marked_passage(rng):
    """Returns a passage with invisible direction marks, on its words and between them."""
    own = rng.choice([LATIN, HEBREW])
    alphabets = [own] * 25 + [DIGITS] * 15
    rng.shuffle(alphabets)
    forms = ["{word},"] * 6 + ["{mark}{word},", "{word},{mark}", "{word}, {mark}"]
    return " ".join(
        rng.choice(forms).format(word=spell(number, alphabet), mark=rng.choice(DIRECTION_MARKS))
        for number, alphabet in enumerate(alphabets + [own] * 30, 10)
    )


def make_sheet(passage, level, seed, *options):
    sheet, _ = make_pages(passage, level, seed, *options)
    return f"<section>{''.join(sheet)}</section>"


def mistakes(original, scrap):
    """Returns each way to read the scrap, as the words that went wrong and how they did."""
    return [
        {(verb, *sorted(original[at : at + (2 if verb == "swapped" else 1)])) for at, verb in each}
        for each in readings(original, scrap)
    ]


def problems(manuscripts):
    original, *scraps = manuscripts
    assert original, "its lines were found"
    direction = direction_of(word for line in original for word in line["typed"])
    if any(line["direction"] != direction for line in original):
        yield f"it should be set {direction}"

    for scrap in scraps:
        for model, line in zip(original, scrap, strict=True):
            if line["left"] < 0 or line["right"] > SCRAP_WIDTH:
                yield f"{line['typed']} is drawn from {line['left']} to {line['right']}"

            made = mistakes(model["typed"], line["typed"])
            seen = mistakes(model["drawn"], line["drawn"])
            if len(made) != 1 or seen != made:
                yield f"{line['typed']} has {made}, but is drawn as if it had {seen}"


def main():
    skip_without_chromium()
    passages = [mixed_passage(random.Random(seed)) for seed in range(120)]
    passages += [marked_passage(random.Random(seed)) for seed in range(80)]
    for alphabet in all_alphabets():
        passages.append(" ".join(spell(number, alphabet) * 3 for number in range(10, 30)))
        if unicodedata.bidirectional(alphabet[0]) in ("R", "AL"):
            passages += [two_script_passage(LATIN, alphabet), two_script_passage(alphabet, LATIN)]

    cases = [(passage, LEVELS[seed % 4], seed) for seed, passage in enumerate(passages)]
    cases += [
        (as_poem(passage, random.Random(seed)), level, seed, "--verse")
        for passage, level, seed in cases[::3]
    ]
    drawn = measure([make_sheet(*case) for case in cases], MEASURE)
    failures = [
        f"--level {level} --seed {seed} {' '.join(options)}: {passage!r}\n{problem}"
        for (passage, level, seed, *options), manuscripts in zip(cases, drawn, strict=True)
        if (problem := next(problems(manuscripts), None))
    ]
    report(failures, len(cases), "sheets")


main()
