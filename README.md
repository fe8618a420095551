# Who Copied Whose Manuscript

Makes a printable puzzle from a short passage. The passage goes down a family tree of scribes who drop, repeat or swap words. A visitor compares the surviving scraps with the original, and works out which was copied from which.

## Run it

    stet build
    tmp/main passages/alice.txt --out tmp/alice --level easy
    tmp/main --out tmp/bacon --level hard --seed 7 --title "Francis Bacon, Of Studies" < passages/books.txt

`--out` names a new or empty folder, which gets A4 pages in SVG. Open them in a browser to print them.

- `sheet-1.svg` and on are for the visitor: the original, the scraps, a table to fill in and room to draw.
- `key-1.svg` and on are for you: the tree with each mistake on its branch, the evidence for a lost copy, and the finished table.

| `--level` | Scraps | Lost copies | Mistakes, at most | Fewest words |
|-|-|-|-|-|
| easy | 4 | 0 | 4 | 7 |
| medium (the default) | 6 | 0 | 8 | 11 |
| hard | 6 | 1 | 10 | 13 |
| expert | 8 | 1 | 14 | 17 |

The passage is UTF-8 text, and 40 to 70 words work best. Each run makes a new puzzle. To make one again, give the same passage with the level and seed that are at the foot of its pages.

The exit code is 1 if the passage is too short or too repetitive, 2 for a wrong option or unreadable input, and 3 if the pages couldn't be saved.

## How sure the puzzles are

**Proved** (src/uniqueness.stet and src/scribe.stet):
- Only one tree fits the surviving copies' mistakes. Any tree that keeps the first three rules below, with however many lost copies, has the same manuscripts with the same parents. Getting from the texts to those mistakes is the fourth rule.
- Mistakes that have a word between them each have their full effect on their own words, and change no others. Joining the words into lines is only tested.

**Checked on every run,** with a proof that no puzzle gets past the checks without keeping these rules (src/stemma.stet and src/puzzle.stet):
1. A copy has all its parent's mistakes, and at least one more.
2. No mistake arises twice, and a copy's mistakes have a word between them.
3. A lost copy was copied at least twice.
4. Every way to explain a scrap's text includes all its real mistakes. That check itself is only tested, against trying every way to copy a short text.

**Only tested:**
- The pages. test/solve.py reads the SVG files of 240 puzzles, solves each sheet by trying every tree, and expects just one answer: the tree and the table that the key draws.
- That a long enough passage gets a puzzle, that the scraps' letters are shuffled, and that saving doesn't overwrite or mix pages.
