"""Solves a sheet from its SVG files alone, and checks all that it and its key say against that."""
import collections
import itertools
import re

from .harness import make_pages
from .samples import GENESIS
from .solver import readings, solutions
from .svg import SVG, Pages, texts

LEADING = 21

Solution = collections.namedtuple("Solution", "lines parents mistakes")
Row = collections.namedtuple("Row", "number text")  # What runs on has no number.


def rows_of(scrap):
    """Returns each row of a scrap's writing, with the small number that's level with it."""
    _, *written = scrap.iter(SVG + "text")
    labels = {each.get("y"): each.text for each in written if each.get("font-size") == "10"}
    lines = [each for each in written if each.get("font-size") == "16"]
    rows = [Row(labels.pop(line.get("y"), None), line) for line in lines]
    assert not labels and len(written) == sum(2 if row.number else 1 for row in rows)
    return rows


def lines_of(scrap):
    """Returns a scrap's numbered lines, each with whatever runs on from it."""
    lines = []
    for number, text in rows_of(scrap):
        if number:
            assert number == str(len(lines) + 1), "the lines are numbered from 1"
            lines.append([])
        lines[-1] += (text.text or "").split()
    return list(map(" ".join, lines))


def quotation(group, labels):
    """Returns a card's or a row's labels, its quotation, and the words that are marked, and how."""
    lines = group.findall(SVG + "text")[labels:]
    assert all(int(one.get("y")) < int(below.get("y")) for one, below in itertools.pairwise(lines))
    spans = list(group.iter(SVG + "tspan"))
    [(color, decoration)] = {(span.get("fill"), span.get("text-decoration")) for span in spans}
    assert color not in [None] + [line.get("fill") for line in lines], "the mistake stands out"
    marked = " ".join(span.text for span in spans)
    return *texts(group)[:labels], " ".join(texts(group)[labels:]), (marked, decoration)


def drawn_tree(key):
    """Follows the key's lines, and returns each copy's parent and the cards on its branch."""
    tops, bottoms = {}, {}
    for node in key.groups("node"):
        circle, [name] = node.find(SVG + "circle"), texts(node)
        x, y, radius = (int(circle.get(part)) for part in ("cx", "cy", "r"))
        tops[f"{x},{y - radius}"] = bottoms[f"{x},{y + radius}"] = name
        assert (circle.get("stroke-dasharray") != "none") == (name == "X"), "just X is dashed"
    tree = {}
    for branch in key.groups("branch"):
        points = branch.find(SVG + "polyline").get("points").split()
        cards = [quotation(card, 1) for card in branch.findall(SVG + "g")]
        tree[tops[points[-1]]] = (bottoms[points[0]], cards)
    return tree


def ruled_table(table):
    """Returns a table's headings, and how many rows its lines make below them."""
    rules = table.findall(SVG + "line")
    across = {rule.get("y1") for rule in rules if rule.get("y1") == rule.get("y2")}
    headings = sorted(table.findall(SVG + "text"), key=lambda text: int(text.get("x")))
    assert len(rules) - len(across) == len(headings) + 1, "each heading has a column"
    return [heading.text for heading in headings], len(across) - 2


def drawn_rows(key):
    """Returns the words in each row of the key's table, who has its mistake and if they made it."""
    table = key.table_of_mistakes()
    letters = {text.get("x"): text.text for text in table.findall(SVG + "text")}
    heights = sorted({int(rule.get("y2")) for rule in table.findall(SVG + "line")})
    rows = []
    for row, top, bottom in zip(key.groups("row"), heights[1:-1], heights[2:], strict=True):
        assert all(top < int(part.get("y") or part.get("cy")) < bottom for part in row)
        circles = row.iter(SVG + "circle")
        dots = {letters[dot.get("cx")]: dot.get("fill") != "none" for dot in circles}
        rows.append((*quotation(row, 2), dots))
    return rows


def caption(lines, number, mistake):
    """Returns a mistake's label, its line, its quotation and what should be marked in that."""
    at, verb = mistake
    words = " ".join(lines).split()
    line_numbers = [row for row, line in enumerate(lines, 1) for _ in line.split()]
    end = at + (2 if verb == "swapped" else 1)
    changed = words[at:end][::-1] * (2 if verb == "repeated" else 1)
    quote = words[:at][-1:] + changed + words[end:][:1]
    mark = (" ".join(changed), "line-through" if verb == "dropped" else "underline")
    return f"{number} · {verb}", str(line_numbers[at]), " ".join(quote), mark


def check_lines(scraps, survivors):
    """Checks that each line of a scrap is the original's line, with the mistakes that are in it."""
    for name, lines in scraps.items():
        start = 0
        for model, line in zip(scraps["O"], lines, strict=True):
            words = model.split()
            for at, verb in sorted(survivors[name], reverse=True):
                if 0 <= (i := at - start) < len(model.split()):
                    if verb == "swapped":
                        words[i], words[i + 1] = words[i + 1], words[i]
                    else:
                        words[i : i + 1] = [words[i]] * (2 if verb == "repeated" else 0)
            assert line.split() == words, f"{name} has {line}, and not {words}"
            start += len(model.split())


def check_verse(passage, original):
    """Checks that the original has the typed lines, with a gap a line high between stanzas."""
    typed = "\n".join(" ".join(line.split()) for line in re.split("\r\n|\r|\n", passage))
    rows = rows_of(original)
    shown = rows[0].text.text
    for above, row in itertools.pairwise(rows):
        step = int(row.text.get("y")) - int(above.text.get("y"))
        between = {LEADING: "\n", 2 * LEADING: "\n\n"} if row.number else {LEADING: " "}
        shown += between[step] + row.text.text
    assert shown == re.sub("\n\n+", "\n\n", typed).strip(), f"O is set out as {shown!r}"


def settings(level, is_verse):
    return f"{level} · verse" if is_verse else level


def check_layout(sheet, key, passage, level, seed, is_verse):
    """Checks the place and the direction of the lines, and that a key can find its sheet."""
    direction = "rtl" if passage.split() == GENESIS.split() else "ltr"
    manuscripts = sheet.groups("manuscript")
    [places] = {
        tuple((number, text.get("x"), text.get("y")) for number, text in rows_of(scrap))
        for scrap in manuscripts
    }
    margin = int(places[0][1])
    assert (margin > 300) == (direction == "rtl"), "it starts at the margin"
    for number, x, _ in places:
        indent = margin - int(x) if direction == "rtl" else int(x) - margin
        assert indent == (0 if number else 24) and (number or is_verse)
    for scrap in manuscripts:
        assert {row.text.get("direction") for row in rows_of(scrap)} == {direction}
    if is_verse:
        check_verse(passage, manuscripts[0])
    assert {quote.get("direction") for quote in key.find_all(f".//{SVG}tspan/..")} == {direction}

    for name, pages in [("Sheet", sheet), ("Key", key)]:
        for number, page in enumerate(pages, 1):
            place = f"page {number} of {len(pages)}"
            label = f"{settings(level, is_verse)} · seed {seed}"
            assert texts(page)[-1] == f"{name} · {label} · {place}"


def check_sheet(sheet, survivors, parents, numbered):
    """Checks what the sheet tells the visitor, and that its table is the right size and blank."""
    said, copies = sheet.prose(), list(survivors)[1:]
    assert re.findall(r"The (\d+) scraps are", said) == [str(len(copies))]
    assert re.findall(r"There are (\d+) different mistakes", said) == [str(len(numbered))]
    assert ("One more copy, X, is lost." in said) == ("X" in parents)
    assert ("you've found X." in said) == ("X" in parents)
    assert ("Every copy has survived." in said) == ("X" not in parents)

    table = sheet.table_of_mistakes()
    assert ruled_table(table) == (["Line", "Mistake", *copies], len(numbered))
    assert texts(table) == ["Line", "Mistake", *copies], "the sheet's table is blank"
    heights = sorted({int(rule.get("y2")) for rule in table.findall(SVG + "line")})
    assert len({bottom - top for top, bottom in itertools.pairwise(heights)}) == 1, "rows are alike"


def check_key(sheet, key, lines, survivors, parents, mistakes, numbered):
    captions = {each: caption(lines, number, each) for number, each in enumerate(numbered, 1)}
    own = {name: sorted(mistakes[name] - mistakes[parent]) for name, parent in parents.items()}

    expected = {name: (parent, []) for name, parent in parents.items()}
    for name in parents:
        for label, line, quote, mark in map(captions.get, own[name]):
            expected[name][1].append((f"{label} in line {line}", quote, mark))
    assert drawn_tree(key) == expected, f"the key has {drawn_tree(key)}, and not {expected}"

    rows = []
    for each, (label, line, quote, mark) in captions.items():
        dots = {name: each in own[name] for name in survivors if each in survivors[name]}
        rows.append((line, label, quote, mark, dots))
    blank = ruled_table(sheet.table_of_mistakes())
    assert ruled_table(key.table_of_mistakes()) == blank, "the key fills in the sheet's table"
    assert drawn_rows(key) == rows, f"the key's table has {drawn_rows(key)}, and not {rows}"


def check_evidence(key, survivors, parents, numbered):
    """Checks each statement that the key makes for the lost copy against the scraps."""
    said = key.prose()
    assert ("How we know that X existed" in said) == ("X" in parents)
    if "X" not in parents:
        return
    [(witnesses, noun, numbers, lacking, source)] = re.findall(
        r"How we know that X existed (.+?) share (mistakes?) (.+?), which (.) doesn't have\. "
        r"They can't have been copied from one another, since each has a mistake of its own\. "
        r"No mistake arises twice, so they must come from a copy of (.) that's now lost\.",
        said,
    )
    witnesses, numbers = re.split(", | and ", witnesses), re.split(", | and ", numbers)
    assert witnesses == sorted(name for name in parents if parents[name] == "X")
    assert lacking == source == parents["X"]
    shared = frozenset.intersection(*map(survivors.get, witnesses)) - survivors[source]
    assert numbers == [str(number) for number, each in enumerate(numbered, 1) if each in shared]
    assert (noun == "mistake") == (len(shared) == 1)
    for one, other in itertools.permutations(witnesses, 2):
        assert survivors[one] - survivors[other], f"{one} has a mistake that {other} hasn't"


def solve_and_check(passage, level, seed, is_verse):
    """Makes a puzzle, and returns its one solution, once its pages are found to agree with that."""
    sheet, key = map(Pages, make_pages(passage, level, seed, *["--verse"] * is_verse))
    manuscripts = {texts(scrap)[0]: scrap for scrap in sheet.groups("manuscript")}
    scraps = {name: lines_of(scrap) for name, scrap in manuscripts.items()}
    rows = {name: [row.text.text or "" for row in rows_of(manuscripts[name])] for name in scraps}
    assert "OABCDEFGH".startswith("".join(scraps)), "the scraps are in the order of their letters"
    assert " ".join(scraps["O"]).split() == passage.split(), "O is the passage"

    survivors = {}
    for name, lines in scraps.items():
        found = readings(passage.split(), " ".join(lines).split())
        assert len(found) == 1, f"{name} has these readings: {found}"
        survivors[name] = found[0]

    found = solutions(survivors)
    assert len(found) == 1, f"these trees fit: {found}"
    parents, mistakes = found[0]
    assert ("X" in parents) == (level in ("hard", "expert")), "the harder levels lose a copy"

    numbered = sorted(set().union(*mistakes.values()))
    check_lines(scraps, survivors)
    check_lines(rows, survivors)  # So a line runs on at the same word in every copy.
    check_layout(sheet, key, passage, level, seed, is_verse)
    check_sheet(sheet, survivors, parents, numbered)
    check_key(sheet, key, scraps["O"], survivors, parents, mistakes, numbered)
    check_evidence(key, survivors, parents, numbered)
    return Solution(scraps["O"], parents, mistakes)
