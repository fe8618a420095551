"""Works out from an SVG file where everything is drawn, and finds whatever is in the way."""
import collections
import itertools
import re

from .harness import PAPERS
from .svg import SVG, numbers

UNITS_PER_MM = 4
MARGIN = 10 * UNITS_PER_MM  # A printer may not reach any nearer to the edge.
HEADER_MARGIN = 6 * UNITS_PER_MM  # The top margin is too narrow to leave a header more.


class Box(collections.namedtuple("Box", "left top right bottom")):
    def meets(self, other):
        return (
            self.left < other.right and other.left < self.right
            and self.top < other.bottom and other.top < self.bottom
        )

    def holds(self, other):
        return around([self, other]) == self


def around(boxes):
    lefts, tops, rights, bottoms = zip(*boxes)
    return Box(min(lefts), min(tops), max(rights), max(bottoms))


def words_of(element):
    return " ".join("".join(element.itertext()).split())


def narrow_width(text):
    return len(words_of(text)) * float(text.get("font-size")) / 3


def outline(element, natural_width):
    """Returns the box of a shape, or of each stretch of a line."""
    def values(names):
        return [float(element.get(name, 0)) for name in names.split()]

    kind = element.tag.removeprefix(SVG)
    if kind == "rect":
        x, y, width, height = values("x y width height")
        return [Box(x, y, x + width, y + height)]
    if kind == "circle":
        x, y, radius = values("cx cy r")
        return [Box(x - radius, y - radius, x + radius, y + radius)]
    if kind == "text":
        x, y, size, width = values("x y font-size textLength")
        width = width or natural_width(element)
        share = {"start": 0, "middle": 0.5, "end": 1}[element.get("text-anchor")]
        left = x - width * (1 - share if element.get("direction") == "rtl" else share)
        return [Box(left, y - 0.75 * size, left + width, y + 0.25 * size)]

    path = values("x1 y1 x2 y2") if kind == "line" else numbers(element.get("points"))
    points = [Box(x, y, x, y) for x, y in zip(path[::2], path[1::2])]
    return [around(points)] if kind == "polygon" else list(map(around, itertools.pairwise(points)))


class Page:
    def __init__(self, root, natural_width=narrow_width):
        self.root = root
        _, _, self.width, self.height = numbers(self.root.get("viewBox"))
        _, self.blocks, self.footer, *self.headers = self.root
        self.boxes = {}  # Each shape's place on the page, in the order that they're painted.
        for element in (self.blocks, self.footer, *self.headers):
            self.place(element, 0, 0, natural_width)

    def place(self, element, x, y, natural_width):
        transform = element.get("transform", "translate(0 0)")
        right, down = map(float, re.fullmatch(r"translate\((\S+) (\S+)\)", transform).groups())
        x, y = x + right, y + down
        if element.tag == SVG + "g":
            for child in element:
                self.place(child, x, y, natural_width)
        else:
            self.boxes[element] = [
                Box(box.left + x, box.top + y, box.right + x, box.bottom + y)
                for box in outline(element, natural_width)
            ]

    def box(self, element):
        return around(box for shape in element.iter() for box in self.boxes.get(shape, []))

    def groups(self, *kinds):
        return [group for group in self.root.iter(SVG + "g") if group.get("class") in kinds]


def hidden_text(page):
    """A text has to be clear of all else, but for what it's written on and what that covers."""
    shapes = list(page.boxes)
    for text in page.root.iter(SVG + "text"):
        [box] = page.boxes[text]
        met = [each for each in shapes if each is text or any(map(box.meets, page.boxes[each]))]
        *_, backing = [None] + [
            each for each in met[: met.index(text)]
            if each.tag != SVG + "text" and each.get("fill", "none") != "none"
            and not each.get("opacity") and page.box(each).holds(box)
        ]
        for other in met[0 if backing is None else met.index(backing) + 1 :]:
            is_stain = other.get("opacity") and met.index(other) < met.index(text)
            is_frame = other.tag == SVG + "rect" and other.get("fill") == "none"
            if not (other is text or is_stain or is_frame and page.box(other).holds(box)):
                yield f"{words_of(text)!r} runs into {other.tag} {words_of(other)!r}"

    for group in page.groups("manuscript", "mistake", "node"):
        for text in group.iter(SVG + "text"):
            if not page.box(group[0]).holds(page.box(text)):
                yield f"{words_of(text)!r} is off its {group.get('class')}"


def covered_pieces(page):
    """Scraps, tables, cards, roundels and loose texts are apart, and so are the page's blocks."""
    pieces = page.groups("manuscript", "mistake", "node")
    pieces += page.root.findall(f".//{SVG}g[{SVG}text='Mistake'][{SVG}line]")
    pieces += page.root.findall(f".//{SVG}g[{SVG}text='Seed'][{SVG}line]")
    room_to_draw = f".//{SVG}g[{SVG}rect][{SVG}circle][{SVG}text='O']"
    pieces += page.root.findall(room_to_draw)
    within = {part for piece in pieces + page.headers for part in piece.iter()}
    pieces += [text for text in page.root.iter(SVG + "text") if text not in within]
    printable = Box(MARGIN, MARGIN, page.width - MARGIN, page.height - MARGIN)
    for family in (pieces, [*page.blocks, page.footer]):
        boxes = {piece: page.box(piece) for piece in family}
        for piece in family:
            if not printable.holds(boxes[piece]):
                yield f"{words_of(piece)!r} is off the page, at {boxes[piece]}"
        for one, other in itertools.combinations(family, 2):
            if boxes[one].meets(boxes[other]):
                yield f"{words_of(other)!r} covers {words_of(one)!r}"


def misplaced_cards(page):
    """A card is on the last stretch of its branch, which leads to one copy, and on no other."""
    lines = {branch: page.boxes[branch.find(SVG + "polyline")] for branch in page.groups("branch")}
    for branch, (*_, last) in lines.items():
        others = [stretch for other in lines if other is not branch for stretch in lines[other]]
        for card in branch.findall(SVG + "g"):
            box = page.box(card[0])
            middle = (box.left + box.right) / 2
            if not last.holds(Box(middle, box.top, middle, box.bottom)):
                yield f"{words_of(card)!r} isn't on its branch"
            if any(map(box.meets, others)):
                yield f"{words_of(card)!r} is on another branch"

        if any(map(last.meets, others)):
            yield f"the branch with {words_of(branch)!r} crosses another"
        for node in page.groups("node"):
            if any(map(page.box(node).meets, lines[branch])):
                yield f"a branch runs through {words_of(node)}"


def wrong_size(page, paper):
    """A page is the size of its paper, unless it has a single block that's too tall for that."""
    width, height = (float(page.root.get(side).removesuffix("mm")) for side in ("width", "height"))
    if (page.width, page.height) != (width * UNITS_PER_MM, height * UNITS_PER_MM):
        yield "it's drawn at the wrong scale"

    paper_width, paper_height = (round(side, 1) for side in PAPERS[paper])
    is_too_tall = page.box(page.blocks).bottom > paper_height * UNITS_PER_MM - 2 * MARGIN
    may_grow = len(page.blocks) == 1 and is_too_tall
    if width != paper_width or height < paper_height or height > paper_height and not may_grow:
        yield f"it's {width} by {height} mm"


def misplaced_header(page):
    """A puzzle's number is large, and in the top margin, above everything else."""
    room = Box(MARGIN, HEADER_MARGIN, page.width - MARGIN, page.box(page.blocks).top)
    for header in page.headers:
        if not room.holds(page.box(header)) or int(header.get("font-size")) < 6 * UNITS_PER_MM:
            yield f"{words_of(header)!r} is small or out of place, at {page.box(header)}"


def uncut_slips(page):
    """Dashed lines go all around a slip, with no other words inside them."""
    cuts = [page.box(line) for line in page.root.iterfind(f".//{SVG}line[@stroke-dasharray]")]
    for slip in page.groups("slip"):
        box = page.box(slip)
        across = [cut.top for cut in cuts if cut.left < box.left and box.right < cut.right]
        down = [cut.left for cut in cuts if cut.top < box.top and box.bottom < cut.bottom]
        piece = Box(
            max(x for x in down if x < box.left), max(y for y in across if y < box.top),
            min(x for x in down if x > box.right), min(y for y in across if y > box.bottom),
        )
        inside = [text for text in page.root.iter(SVG + "text") if piece.meets(page.box(text))]
        if inside != list(slip.iter(SVG + "text")):
            yield f"{words_of(slip)!r} can't be cut out by itself"


def problems(page, paper):
    yield from uncut_slips(page)
    yield from misplaced_header(page)
    yield from covered_pieces(page)
    yield from misplaced_cards(page)
    yield from hidden_text(page)
    yield from wrong_size(page, paper)
