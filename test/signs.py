#!/usr/bin/env python3
"""Has Chromium draw passages with numbers and symbols, and checks the place of every character.

browser.py compares the order of a line's words. A browser also reorders the parts of a number, and
symbols that aren't words, by what comes before them on the line.
"""
import html
import itertools
import random
import re
import unicodedata

from support.harness import make_pages, measure, report, skip_without_chromium
from support.samples import ARABIC, ARABIC_DIGITS, DIGITS, HEBREW, LATIN, LEVELS, spell
from support.solver import readings

# For each row of text, this gives its words, and then each character that can be seen, from left to
# right, with the position of its word.
MEASURE = r"""
function measure(row) {
  const words = [...row.textContent.matchAll(/[^ ]+/g)];
  const characters = words.flatMap((word, at) =>
    [...word[0].matchAll(/\p{RI}{2}|[^\p{M}\p{Cf}]/gu)].map(found => {
      const box = row.getExtentOfChar(word.index + found.index);
      return { at, text: found[0], x: box.x + box.width / 2 };
    }));
  return {
    words: words.map(word => word[0].replace(/\p{Bidi_Control}/gu, "")),
    drawn: characters.sort((a, b) => a.x - b.x).map(({ at, text }) => [at, text]),
  };
}

const rows = (within, selector) => [...within.querySelectorAll(selector)].map(measure);
document.body.textContent = JSON.stringify([...document.querySelectorAll("section")].map(pages => ({
  typed: rows(pages, ".typed text"),
  manuscripts: [...pages.querySelectorAll(".manuscript")].map(scrap =>
    rows(scrap, "text[font-size='16']")),
  quotations: rows(pages, ".mistake text:nth-of-type(n + 2), .row text:nth-of-type(n + 3)"),
})));
document.documentElement.hidden = true;  // Laying out so long an answer would take minutes.
"""

EXAMPLES = [
    ("الحرب 1914-1918 غيرت وجه العالم كله وأسقطت أربع دول كبرى", "easy", 2),
    ("نحو 70% من سطح الأرض تغطيه مياه البحار والمحيطات الواسعة", "easy", 2),
    ("تضم المكتبة نحو 25\u00a0000 مخطوط قديم من بلاد المغرب والأندلس", "easy", 1),
    ("מדינת ישראל 🇮🇱 בת 78 וכולנו חוגגים יחד ברחובות העיר", "easy", 8),
    ("מדינת ישראל Ⓐ בת 78 וכולנו חוגגים יחד ברחובות העיר", "easy", 8),
]

PERSIAN_DIGITS, THAANA, NKO = "۰۱۲۳۴۵۶۷۸۹", "ހށނރބޅކއވމ", "ߊߋߌߍߎߏߐߑߒߓ"
CHARACTERS = list(map(chr, range(0x20000)))
SIGNS = [c for c in CHARACTERS if unicodedata.bidirectional(c) in ("ES", "ET", "CS") and c.strip()]
MARKS = ["—", "،", "؟", "\u0640", "\u06da", "\u06de", "׃", "%", "😀"]
NUMBERS = (
    "{n} {n}{sign} {sign}{n} {n}{sign}{m} {n}-{m} {n}–{m} {n}.{m} {n}\u00a0{m} {n}\u202f{m}% {n}% "
    "({n}%) {n}٪، ${n} -{n}° {n}-{word} ${n}{word} {word}{n}+ {n}%\u200f"
).split(" ")
SYMBOLS = (
    "{s} {s} {s} {s}, {s}{t} ({s}) ({s} {s}) {s}({t} {word}{s} {s}{word} {s}{word}{t} {s}{n} "
    "{n}{s} ({s}){n} {n} {n} {n}% -{n} ({word} {word}) {n}{word} —"
).split(" ")

# The first alphabet is the passage's own. In the first four, no word runs the other way.
MIXTURES = [[ARABIC], [HEBREW], [ARABIC, HEBREW], [THAANA, NKO], [ARABIC, LATIN], [HEBREW, LATIN]]
MIXTURES += [[LATIN, ARABIC], [LATIN, HEBREW]]


def padding(alphabet):
    """Returns words that leave room for every level's mistakes, and settle the direction."""
    return [spell(number, alphabet) + "," for number in range(50, 76)]


def passage_with(oddities, alphabets, rng):
    """Returns different words, among many oddities that are made from these patterns."""
    # Scribes keep off punctuated words where they can, and long words break a quotation's rows.
    comma, length = rng.choice(["", ","]), rng.choice([1, 1, 4])
    patterns = rng.choices(oddities, k=16) + ["{word}" + comma] * 16
    rng.shuffle(patterns)

    words = []
    for number, pattern in enumerate(patterns, 10):
        digits = rng.choice([DIGITS, DIGITS, PERSIAN_DIGITS, ARABIC_DIGITS])
        words.append(pattern.format(
            word=spell(number, rng.choice(alphabets)) * length,
            n=spell(number, digits),
            m=spell(number + 50, rng.choice([digits, digits, DIGITS])),
            sign=rng.choice(SIGNS),
            s=rng.choice(["🇮🇱", "Ⓐ", "🅰\ufe0f"]),
            t=rng.choice(["🇺🇸", "😀", "⍺"]),
        ))

    return words + padding(alphabets[0])


def odd_characters():
    """Returns a character from each end of each range of like symbols, marks and modifiers."""
    def kind(c):
        return unicodedata.category(c), unicodedata.bidirectional(c)

    ranges = [list(alike) for _, alike in itertools.groupby(CHARACTERS, kind)]
    ends = sorted({c for alike in ranges for c in (alike[0], alike[-1])})
    return [c for c in ends if re.match("[PS]|N[lo]|Lm", unicodedata.category(c))]


def cases_around(characters, before, own):
    """Yields passages in which a scribe may drop the word between each character and a number."""
    for seed in range(0, len(characters), 7):
        words = [
            f"{spell(number, before)}, {c} {spell(number + 10, own)} {number}\u00a0000%"
            for number, c in enumerate(characters[seed : seed + 7], 10)
        ]
        yield " ".join(words + padding(own)), "expert", seed


def cases_of(passages, rng):
    """Yields the passages at each level in turn, with every third in verse."""
    for seed, words in enumerate(passages):
        if seed % 3:
            yield " ".join(words), LEVELS[seed % 4], seed
        else:
            poem = "".join(word + rng.choice("  \n") for word in words)
            yield poem, LEVELS[seed % 4], seed, "--verse"


def draw(passage, level, seed, *options):
    """Returns a puzzle's pages, and its passage as it was typed, with no line broken."""
    pages = "".join(itertools.chain(*make_pages(passage, level, seed, *options)))
    direction = re.search(r'font-size="16" \S+ direction="(\w+)"', pages)[1]
    lines = passage.splitlines() if "--verse" in options else [passage]
    typed = "".join(
        f"<text direction={direction}>{html.escape(' '.join(re.findall('[^ ]+', line)))}</text>"
        for line in lines
    )
    return f"<section>{pages}<svg class=typed>{typed}</svg></section>"


def pieces(row):
    """Returns each stretch of a row that comes from one word, from left to right."""
    return [
        (at, [character for _, character in stretch])
        for at, stretch in itertools.groupby(row["drawn"], key=lambda each: each[0])
    ]


def with_mistakes(model, mistakes):
    """Returns what a visitor should see: the original's row, with just these mistakes in it."""
    shown = pieces(model)
    for at, verb in mistakes:
        wrong = [at, at + 1] if verb == "swapped" else [at]
        places = [place for place, (word, _) in enumerate(shown) if word in wrong]
        first, end = places[0], places[-1] + 1
        if end - first != len(wrong):
            return "a row whose mistakes are on words that are drawn whole, and side by side"
        times = {"dropped": 0, "swapped": 1, "repeated": 2}[verb]
        shown[first:end] = shown[first:end][::-1] * times
    return [character for _, stretch in shown for character in stretch]


def is_of_number(character):
    kind = unicodedata.category(character[0])
    return kind in ("Nd", "Sc", "Sm", "Pd") or unicodedata.bidirectional(character[0]) == "ET"


def numbers(rows):
    """Yields each word that has a number, with its digits and signs from left to right."""
    for row in rows:
        for at, word in enumerate(row["words"]):
            if re.search(r"\d", word):
                yield word, [each for of, each in row["drawn"] if of == at and is_of_number(each)]


def words_of(rows):
    return [word for row in rows for word in row["words"]]


def runs_one_way(passage):
    kinds = set(map(unicodedata.bidirectional, passage))
    return "L" not in kinds or not kinds & {"R", "AL", "AN"}


def problems(passage, typed, manuscripts, quotations):
    original, *scraps = manuscripts
    assert original and quotations, "its rows were found"
    if words_of(original) != words_of(typed):
        yield f"the original has {words_of(original)}"

    for scrap in scraps:
        for model, row in zip(original, scrap, strict=True):
            [mistakes] = readings(model["words"], row["words"])
            expected, seen = with_mistakes(model, mistakes), [each for _, each in row["drawn"]]
            if seen != expected:
                yield f"{row['words']} is drawn as {seen}, and not as {expected}"

    # A row can end among words that run the other way, and then the rest of them are set apart.
    looks = dict(numbers(original))
    for word, look in numbers(quotations + (typed if runs_one_way(passage) else [])):
        if look != looks[word]:
            yield f"{word!r} is {looks[word]} on the original, but {look} on the key or as typed"


def main():
    skip_without_chromium()
    rng = random.Random(1)
    passages = [
        passage_with(oddities + rng.sample(MARKS, 3), alphabets, rng)
        for oddities in (NUMBERS, SYMBOLS)
        for alphabets in MIXTURES
        for _ in range(25)
    ]
    odd = odd_characters()
    cases = [*EXAMPLES, *cases_of(passages, rng), *cases_around(odd, ARABIC, ARABIC)]
    cases += cases_around(list(filter(str.isalpha, odd)), HEBREW, LATIN)
    drawn = measure([draw(*case) for case in cases], MEASURE)
    failures = [
        f"--level {level} --seed {seed} {' '.join(options)}: {passage!r}\n{problem}"
        for (passage, level, seed, *options), puzzle in zip(cases, drawn, strict=True)
        if (problem := next(problems(passage, **puzzle), None))
    ]
    report(failures, len(cases), "puzzles")


main()
