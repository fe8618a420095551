#!/usr/bin/env python3
"""Has Chromium draw titles, and checks that each is centered and ends where its reader stops."""
import random

from support.harness import (
    PAPERS, make_pages, make_set, measure, pages_of, report, skip_without_chromium,
)
from support.samples import ARABIC, DIGITS, HEBREW, LATIN, all_alphabets, direction_of, spell

# For each page, this gives how far its title is off center, and where its last character is.
MEASURE = r"""
document.body.textContent = JSON.stringify([...document.querySelectorAll("svg")].map(page => {
  const title = page.querySelectorAll("text")[1], middle = box => box.x + box.width / 2;
  const places = [...Array(title.getNumberOfChars()).keys()].map(at => title.getExtentOfChar(at).x);
  const ends = { [Math.min(...places)]: "left", [Math.max(...places)]: "right" };
  return {
    offset: middle(title.getBoundingClientRect()) - middle(page.getBoundingClientRect()),
    end: ends[places.at(-1)] ?? "neither",
  };
}));
"""


def main():
    skip_without_chromium()
    rng = random.Random(1)
    titles = [[alphabet] * 3 for alphabet in all_alphabets()]
    titles += [rng.choices([LATIN, HEBREW, ARABIC, DIGITS], k=rng.randint(1, 5)) for _ in range(80)]

    cases, pages = [], []
    for alphabets in titles:
        words = [spell(number, alphabet) for number, alphabet in enumerate(alphabets, 10)]
        title = " ".join(words) + rng.choice("?!.")

        # The passage may run either way, whichever way the title does.
        own = rng.choice([LATIN, HEBREW])
        passage = " ".join(spell(number, own) for number in range(10, 20))
        options = ["--title", title, "--paper", rng.choice(list(PAPERS))]
        files = make_set(passage, "easy", 1, 1, *options)
        for_set = [pages_of(files, name) for name in ("answers", "hints")]
        for first, *_ in [*make_pages(passage, "easy", 1, *options), *for_set]:
            cases.append((title, "left" if direction_of(words) == "rtl" else "right"))
            pages.append(first)

    failures = [
        f"{title} should be centered and end on the {end}, but has {drawn}"
        for (title, end), drawn in zip(cases, measure(pages, MEASURE), strict=True)
        if drawn["end"] != end or abs(drawn["offset"]) > 3
    ]
    report(failures, len(cases), "titles")


main()
