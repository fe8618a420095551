"""Passages for the scripts, and ways to make more."""
import re
import sys
import unicodedata

LEVELS = ["easy", "medium", "hard", "expert"]
FOX = "the quick brown fox jumps over a lazy dog and then runs home"
GENESIS = "בראשית ברא אלהים את השמים ואת הארץ והארץ היתה תהו ובהו וחשך על פני תהום ורוח אלהים מרחפת"
GERMAN = (
    "Die Donaudampfschifffahrtsgesellschaft veröffentlichte außergewöhnliche Geschäftsbedingungen "
    "betreffend internationale Personenbeförderung und die Rechtsschutzversicherungsgesellschaften "
    "beanstandeten daraufhin sämtliche Haftungsbeschränkungen als unverhältnismäßig"
)
PASSAGES = [
    "It was the best of times, it was the worst of times, it was the age of wisdom, it was the age "
    "of foolishness, it was the epoch of belief, it was the epoch of incredulity.",
    "one two three four five six seven eight nine ten eleven twelve 13 14 15 16 17",
    "Row, row, row your boat — gently down the stream! Merrily, merrily: life is but a dream. "
    "Day by day <b>Tom</b> & \"Zoë\" had had ]]> enough of {that} song, and sang no more.",
    "row your boat " * 7,
    GENESIS,
    GERMAN,
]

POEMS = [
    "\r\n\r\nTyger Tyger, burning bright,\r\n  In the forests of the night;\r\n \t\r\n\r\n"
    "What immortal hand or eye,\rCould frame\fthy\u2028fearful\x85symmetry?\r\r",
    "Ah, distinctly I remember,\nIt was in the bleak December;\n\n"
    "And each separate dying ember wrought its ghost upon the floor.\n"
    "Eagerly I wished the morrow;\n",
    "\n".join(PASSAGES[1].split()),
    "row your boat\n" * 7,
    PASSAGES[0],
    GENESIS.replace(" על ", "\nעל ").replace(" ורוח ", "\n\nורוח "),
    GERMAN.replace(" und ", "\n\nund "),
]

LATIN, HEBREW, ARABIC = "abcdefghik", "אבגדהוזחטי", "ابتثجحخدذر"
DIGITS, ARABIC_DIGITS = "0123456789", "٠١٢٣٤٥٦٧٨٩"


def as_poem(passage, rng):
    """Breaks a passage into lines and stanzas at random, with every kind of line ending."""
    spaces = [" "] * rng.choice([4, 20, 60]) + ["\t", "\n", "\r\n", "\r", "\n\r", "\n \n\n "]
    return "".join(rng.choice(spaces) + word for word in passage.split(" "))


def all_alphabets():
    """Returns ten letters from each script that Python knows, no two of which read the same."""
    scripts = {}
    for letter in filter(str.isalpha, map(chr, range(sys.maxunicode))):
        script = re.split(" LETTER| CAPITAL| SMALL| SYLLAB", unicodedata.name(letter, ""))[0]
        plain = unicodedata.normalize("NFKC", letter).casefold()
        scripts.setdefault(script, {}).setdefault(plain, letter)
    alphabets = [list(letters.values()) for script, letters in scripts.items() if script]
    return [letters[:10] for letters in alphabets if len(letters) >= 10]


def spell(number, alphabet):
    return "".join(alphabet[int(digit)] for digit in str(number))


def direction_of(words):
    """Returns the way that a passage of these words should be set."""
    kinds = [unicodedata.bidirectional(word[0]) for word in words]
    return "rtl" if kinds.count("R") + kinds.count("AL") > kinds.count("L") else "ltr"
