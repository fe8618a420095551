#!/usr/bin/env python3
"""Solves sheets from their SVG files alone, and compares each answer with the key's drawing.

It follows the spec's words and shares nothing with the program. It reads each scrap in every
possible way, and then tries every tree, with every set of mistakes that a lost copy could have.
Whatever else the pages say about the puzzle has to agree with that answer too.
"""
import collections
import functools
import glob
import itertools
import os
import random
import re
import shutil
import subprocess
import xml.etree.ElementTree as xml

from support.samples import GENESIS, LEVELS, PASSAGES, POEMS, as_poem

SVG = "{http://www.w3.org/2000/svg}"
LEADING = 21

Solution = collections.namedtuple("Solution", "lines parents mistakes")
Row = collections.namedtuple("Row", "number text")  # What runs on has no number.


@functools.cache
def pages(name):
    count = len(glob.glob(f"out/{name}-*.svg"))
    return [xml.parse(f"out/{name}-{number}.svg") for number in range(1, count + 1)]


def find_all(name, path):
    return [found for page in pages(name) for found in page.iterfind(path)]


def groups(name, kind):
    return find_all(name, f".//{SVG}g[@class='{kind}']")


def texts(group):
    return ["".join(text.itertext()) for text in group.iter(SVG + "text")]


def rows_of(scrap):
    """Returns each row of a scrap's writing, with the small number that's level with it."""
    _, *written = scrap.iter(SVG + "text")
    labels = {each.get("y"): each.text for each in written if each.get("font-size") == "10"}
    lines = [each for each in written if each.get("font-size") == "16"]
    rows = [Row(labels.pop(line.get("y"), None), line) for line in lines]
    assert not labels and len(written) == sum(2 if row.number else 1 for row in rows)
    return rows


def lines_of(scrap):
    """Returns a scrap's numbered lines, each with whatever runs on from it."""
    lines = []
    for number, text in rows_of(scrap):
        if number:
            assert number == str(len(lines) + 1), "the lines are numbered from 1"
            lines.append([])
        lines[-1] += (text.text or "").split()
    return list(map(" ".join, lines))


def prose(name):
    return " ".join(text for page in pages(name) for text in texts(page))


def table(name):
    [found] = find_all(name, f".//{SVG}g[{SVG}text='Mistake'][{SVG}line]")
    return found


def readings(original, scrap):
    """Returns every set of mistakes that turns the original's words into the scrap's.

    It leaves out a set with needless mistakes, such as a swap of "had had", that change nothing.
    """
    old, new = ([re.sub(r"\W", "", word).lower() for word in words] for words in (original, scrap))

    @functools.cache
    def explain(i, j):
        if i == len(old):
            return [frozenset()] if j == len(new) else []
        steps = [(None, 1, [old[i]]), ("dropped", 1, []), ("repeated", 1, [old[i]] * 2)]
        if i + 1 < len(old):
            steps.append(("swapped", 2, [old[i + 1], old[i]]))
        found = [
            rest | {(i, verb)} if verb else rest
            for verb, used, written in steps
            if new[j : j + len(written)] == written
            for rest in explain(i + used, j + len(written))
        ]
        return [each for each in found if not any(other < each for other in found)]

    return explain(0, 0)


def trees(mistakes):
    """Yields each choice of parents in which mistakes are kept, added to and made just once."""
    copies = [name for name in mistakes if name != "O"]
    choices = [[other for other in mistakes if mistakes[other] < mistakes[name]] for name in copies]
    for choice in itertools.product(*choices):
        parents = dict(zip(copies, choice))
        made = [each for name in copies for each in mistakes[name] - mistakes[parents[name]]]
        if len(made) == len(set(made)) and ("X" not in mistakes or choice.count("X") >= 2):
            yield parents, mistakes


def solutions(survivors):
    # A lost copy has a surviving child, so its mistakes are some of a survivor's.
    guesses = {
        frozenset(some)
        for mistakes in survivors.values()
        for size in range(1, len(mistakes))
        for some in itertools.combinations(mistakes, size)
    }
    families = [survivors] + [{**survivors, "X": guess} for guess in guesses]
    return [tree for family in families for tree in trees(family)]


def quotation(group, labels):
    """Returns a card's or a row's labels, its quotation, and the words that are marked, and how."""
    lines = group.findall(SVG + "text")[labels:]
    assert all(int(one.get("y")) < int(below.get("y")) for one, below in itertools.pairwise(lines))
    spans = list(group.iter(SVG + "tspan"))
    [(color, decoration)] = {(span.get("fill"), span.get("text-decoration")) for span in spans}
    assert color not in [None] + [line.get("fill") for line in lines], "the mistake stands out"
    marked = " ".join(span.text for span in spans)
    return *texts(group)[:labels], " ".join(texts(group)[labels:]), (marked, decoration)


def drawn_tree():
    """Follows the key's lines, and returns each copy's parent and the cards on its branch."""
    tops, bottoms = {}, {}
    for node in groups("key", "node"):
        circle, [name] = node.find(SVG + "circle"), texts(node)
        x, y, radius = (int(circle.get(part)) for part in ("cx", "cy", "r"))
        tops[f"{x},{y - radius}"] = bottoms[f"{x},{y + radius}"] = name
        assert (circle.get("stroke-dasharray") != "none") == (name == "X"), "just X is dashed"
    tree = {}
    for branch in groups("key", "branch"):
        points = branch.find(SVG + "polyline").get("points").split()
        cards = [quotation(card, 1) for card in branch.findall(SVG + "g")]
        tree[tops[points[-1]]] = (bottoms[points[0]], cards)
    return tree


def ruled_table(name):
    """Returns a table's headings, and how many rows its lines make below them."""
    rules = table(name).findall(SVG + "line")
    across = {rule.get("y1") for rule in rules if rule.get("y1") == rule.get("y2")}
    headings = sorted(table(name).findall(SVG + "text"), key=lambda text: int(text.get("x")))
    assert len(rules) - len(across) == len(headings) + 1, "each heading has a column"
    return [heading.text for heading in headings], len(across) - 2


def drawn_rows():
    """Returns the words in each row of the key's table, who has its mistake and if they made it."""
    letters = {text.get("x"): text.text for text in table("key").findall(SVG + "text")}
    heights = sorted({int(rule.get("y2")) for rule in table("key").findall(SVG + "line")})
    rows = []
    for row, top, bottom in zip(groups("key", "row"), heights[1:-1], heights[2:], strict=True):
        assert all(top < int(part.get("y") or part.get("cy")) < bottom for part in row)
        circles = row.iter(SVG + "circle")
        dots = {letters[dot.get("cx")]: dot.get("fill") != "none" for dot in circles}
        rows.append((*quotation(row, 2), dots))
    return rows


def caption(lines, number, mistake):
    """Returns a mistake's label, its line, its quotation and what should be marked in that."""
    at, verb = mistake
    words = " ".join(lines).split()
    line_numbers = [row for row, line in enumerate(lines, 1) for _ in line.split()]
    end = at + (2 if verb == "swapped" else 1)
    changed = words[at:end][::-1] * (2 if verb == "repeated" else 1)
    quote = words[:at][-1:] + changed + words[end:][:1]
    mark = (" ".join(changed), "line-through" if verb == "dropped" else "underline")
    return f"{number} · {verb}", str(line_numbers[at]), " ".join(quote), mark


def check_lines(scraps, survivors):
    """Checks that each line of a scrap is the original's line, with the mistakes that are in it."""
    for name, lines in scraps.items():
        start = 0
        for model, line in zip(scraps["O"], lines, strict=True):
            words = model.split()
            for at, verb in sorted(survivors[name], reverse=True):
                if 0 <= (i := at - start) < len(model.split()):
                    if verb == "swapped":
                        words[i], words[i + 1] = words[i + 1], words[i]
                    else:
                        words[i : i + 1] = [words[i]] * (2 if verb == "repeated" else 0)
            assert line.split() == words, f"{name} has {line}, and not {words}"
            start += len(model.split())


def check_verse(passage, original):
    """Checks that the original has the typed lines, with a gap a line high between stanzas."""
    typed = "\n".join(" ".join(line.split()) for line in re.split("\r\n|\r|\n", passage))
    rows = rows_of(original)
    shown = rows[0].text.text
    for above, row in itertools.pairwise(rows):
        step = int(row.text.get("y")) - int(above.text.get("y"))
        between = {LEADING: "\n", 2 * LEADING: "\n\n"} if row.number else {LEADING: " "}
        shown += between[step] + row.text.text
    assert shown == re.sub("\n\n+", "\n\n", typed).strip(), f"O is set out as {shown!r}"


def settings(level, is_verse):
    return f"{level} · verse" if is_verse else level


def check_layout(passage, level, seed, is_verse):
    """Checks the place and the direction of the lines, and that a key can find its sheet."""
    direction = "rtl" if passage.split() == GENESIS.split() else "ltr"
    manuscripts = groups("sheet", "manuscript")
    [places] = {
        tuple((number, text.get("x"), text.get("y")) for number, text in rows_of(scrap))
        for scrap in manuscripts
    }
    margin = int(places[0][1])
    assert (margin > 300) == (direction == "rtl"), "it starts at the margin"
    for number, x, _ in places:
        indent = margin - int(x) if direction == "rtl" else int(x) - margin
        assert indent == (0 if number else 24) and (number or is_verse)
    for scrap in manuscripts:
        assert {row.text.get("direction") for row in rows_of(scrap)} == {direction}
    if is_verse:
        check_verse(passage, manuscripts[0])
    assert {quote.get("direction") for quote in find_all("key", f".//{SVG}tspan/..")} == {direction}

    for name in ("sheet", "key"):
        for number, page in enumerate(pages(name), 1):
            place = f"page {number} of {len(pages(name))}"
            label = f"{settings(level, is_verse)} · seed {seed}"
            assert texts(page)[-1] == f"{name.title()} · {label} · {place}"


def check_sheet(survivors, parents, numbered):
    """Checks what the sheet tells the visitor, and that its table is the right size and blank."""
    said, copies = prose("sheet"), list(survivors)[1:]
    assert re.findall(r"The (\d+) scraps are", said) == [str(len(copies))]
    assert re.findall(r"There are (\d+) different mistakes", said) == [str(len(numbered))]
    assert ("One more copy, X, is lost." in said) == ("X" in parents)
    assert ("you've found X." in said) == ("X" in parents)
    assert ("Every copy has survived." in said) == ("X" not in parents)
    assert ruled_table("sheet") == (["Line", "Mistake", *copies], len(numbered))
    assert texts(table("sheet")) == ["Line", "Mistake", *copies], "the sheet's table is blank"
    heights = sorted({int(rule.get("y2")) for rule in table("sheet").findall(SVG + "line")})
    assert len({bottom - top for top, bottom in itertools.pairwise(heights)}) == 1, "rows are alike"


def check_key(lines, survivors, parents, mistakes, numbered):
    captions = {each: caption(lines, number, each) for number, each in enumerate(numbered, 1)}
    own = {name: sorted(mistakes[name] - mistakes[parent]) for name, parent in parents.items()}

    expected = {name: (parent, []) for name, parent in parents.items()}
    for name in parents:
        for label, line, quote, mark in map(captions.get, own[name]):
            expected[name][1].append((f"{label} in line {line}", quote, mark))
    assert drawn_tree() == expected, f"the key has {drawn_tree()}, and not {expected}"

    rows = []
    for each, (label, line, quote, mark) in captions.items():
        dots = {name: each in own[name] for name in survivors if each in survivors[name]}
        rows.append((line, label, quote, mark, dots))
    assert ruled_table("key") == ruled_table("sheet"), "the key fills in the sheet's table"
    assert drawn_rows() == rows, f"the key's table has {drawn_rows()}, and not {rows}"


def check_evidence(survivors, parents, numbered):
    """Checks each statement that the key makes for the lost copy against the scraps."""
    said = prose("key")
    assert ("How we know that X existed" in said) == ("X" in parents)
    if "X" not in parents:
        return
    [(witnesses, noun, numbers, lacking, source)] = re.findall(
        r"How we know that X existed (.+?) share (mistakes?) (.+?), which (.) doesn't have\. "
        r"They can't have been copied from one another, since each has a mistake of its own\. "
        r"No mistake arises twice, so they must come from a copy of (.) that's now lost\.",
        said,
    )
    witnesses, numbers = re.split(", | and ", witnesses), re.split(", | and ", numbers)
    assert witnesses == sorted(name for name in parents if parents[name] == "X")
    assert lacking == source == parents["X"]
    shared = frozenset.intersection(*map(survivors.get, witnesses)) - survivors[source]
    assert numbers == [str(number) for number, each in enumerate(numbered, 1) if each in shared]
    assert (noun == "mistake") == (len(shared) == 1)
    for one, other in itertools.permutations(witnesses, 2):
        assert survivors[one] - survivors[other], f"{one} has a mistake that {other} hasn't"


def check(passage, level, seed, is_verse=False):
    command = [os.environ["PROGRAM"], "--out", "out", "--level", level, "--seed", str(seed)]
    command += ["--verse"] * is_verse
    subprocess.run(command, input=passage.encode(), stdout=subprocess.DEVNULL, check=True)

    manuscripts = {texts(scrap)[0]: scrap for scrap in groups("sheet", "manuscript")}
    scraps = {name: lines_of(scrap) for name, scrap in manuscripts.items()}
    rows = {name: [row.text.text or "" for row in rows_of(manuscripts[name])] for name in scraps}
    assert "OABCDEFGH".startswith("".join(scraps)), "the scraps are in the order of their letters"
    assert " ".join(scraps["O"]).split() == passage.split(), "O is the passage"

    survivors = {}
    for name, lines in scraps.items():
        found = readings(passage.split(), " ".join(lines).split())
        assert len(found) == 1, f"{name} has these readings: {found}"
        survivors[name] = found[0]

    found = solutions(survivors)
    assert len(found) == 1, f"these trees fit: {found}"
    parents, mistakes = found[0]
    assert ("X" in parents) == (level in ("hard", "expert")), "the harder levels lose a copy"

    numbered = sorted(set().union(*mistakes.values()))
    check_lines(scraps, survivors)
    check_lines(rows, survivors)  # So a line runs on at the same word in every copy.
    check_layout(passage, level, seed, is_verse)
    check_sheet(survivors, parents, numbered)
    check_key(scraps["O"], survivors, parents, mistakes, numbered)
    check_evidence(survivors, parents, numbered)
    shutil.rmtree("out")
    pages.cache_clear()
    return Solution(scraps["O"], parents, mistakes)


def main():
    for seed, level in itertools.product(range(10), LEVELS):
        # Few different words make it likely that mistakes will look like other mistakes.
        babble = " ".join(random.Random(seed).choices("a b c d e f g h".split(), k=60))
        cases = [(passage, False) for passage in PASSAGES + [babble]]
        cases += [(poem, True) for poem in POEMS + [as_poem(babble, random.Random(seed))]]
        for passage, is_verse in cases:
            try:
                check(passage, level, seed, is_verse)
            except Exception:
                print(f"--level {level} --seed {seed}{' --verse' * is_verse}: {passage!r}")
                raise


if __name__ == "__main__":
    main()
