# Who Copied Whose Manuscript

This program makes a printable puzzle from a short passage, so that a library's visitors can try the work of tracing old manuscripts. It passes the passage down a family tree of scribes who drop, repeat or swap words. A visitor compares the surviving scraps with the original, and works out which was copied from which.

## Make a puzzle

Build the program, and give it a passage in a file or on standard input:

    stet build
    tmp/main passages/alice.txt --out tmp/alice --level easy
    tmp/main --out tmp/bacon --level hard --seed 7 --title "Francis Bacon, Of Studies" < passages/books.txt

`--out` names a new or empty folder, which gets pages in SVG. Open them in a browser to print them. They're A4, or 8.5 by 11 inches with `--paper letter`.

- `sheet-1.svg` and on are for the visitor. They have the original, the scraps, a table to fill in and room to draw.
- `key-1.svg` and on are for you. They have the tree with each mistake on its branch, the evidence for a lost copy, and the finished table.

| `--level` | Scraps | Lost copies | Mistakes, at most | Fewest words |
|-|-|-|-|-|
| easy | 4 | 0 | 4 | 7 |
| medium (the default) | 6 | 0 | 8 | 11 |
| hard | 6 | 1 | 10 | 13 |
| expert | 8 | 1 | 14 | 17 |

The passage is UTF-8 text, and 40 to 70 words work best. Some words can't take a mistake, such as one that's repeated nearby, so a passage may need more than the fewest. Each run makes a new puzzle. To make one again, give the same passage with the settings and the seed that are at the foot of its pages.

The exit code is 1 if the passage is too short or too repetitive, 2 for a wrong option or unreadable input, and 3 if the pages couldn't be saved.

**For a poem,** `--verse` keeps your lines and stanzas, which are otherwise run together. It works with every other option.

    tmp/main passages/wind.txt --out tmp/wind --verse

**For a class,** `--count` makes from 1 to 60 puzzles, and no two have the same answer.

    tmp/main passages/alice.txt --out tmp/class --level easy --count 30

Print `visitors.html`, which has every sheet in order, and `librarian.html`, which has the answers, then the hints, then every key. The same pages are there in SVG.

## What is proved

These are proved of every puzzle:
- **The key's tree fits the scraps' texts, and no other does** (src/answer.stet). That covers any tree that keeps the sheet's rules, which include that a lost copy was copied at least twice, and that there are no more mistakes than the sheet says.
- **Each manuscript has its own letter** (src/puzzle.stet). O is the original, and X is the lost copy. One copy is lost on the levels that say so, and none on the rest.
- **Each mistake has its full effect on its own words, and changes no others** (src/scribe.stet). None falls on a word that appears again within two words, or on what was found to be a lone mark, a number with a no-break space or words that a dash joins (src/placement.stet). The list behind the sheet and the key has each mistake once, in order (src/stemma.stet).
- **The printed rows hold each word once, in order, and never split a swap** (src/typesetting.stet). Each mistake is given the number of the line that it's in (src/captions.stet).
- **Verse keeps its lines** (src/typesetting.stet). They're numbered from 1, and a row has words from just one of them. It's marked as a run-on unless it starts that line, and gaps come between stanzas and nowhere else. No scribe moves a word to another line.
- **A passage is too short for verse just when it's too short for prose** (src/puzzle.stet).

These are proved of every set:
- **No two puzzles have the same answer** (src/puzzle_set.stet). The set has as many as were asked for, and starts with the given seed. Each is the puzzle that its seed makes alone.
- **The answers and the third hint are given each copy's real parent** (src/puzzle.stet and src/hints.stet). The hint's scrap is the first in the alphabet that wasn't copied from X.

These are checked on every run, and it's proved that no puzzle can pass the checks and break them (src/stemma.stet and src/readings.stet):
- A copy has all its parent's mistakes, and at least one more.
- No mistake arises twice, and any two have a word between them, even on different branches.
- A lost copy was copied at least twice.
- Every way to explain a scrap's text by drops, repeats and swaps, with no two on the same word, includes all its real mistakes.

## What is only tested

- **Reading the passage is only tested.** That covers finding its words, lines and stanzas, and telling which are lone marks, numbers with a no-break space or words that a dash joins. Words that are typed alike are proved to count as one, but it's only tested that "The" and "the," do, or Cyrillic "сор" and Latin "cop".
- **Getting a puzzle at all is only tested,** since the proofs would still hold if every passage that's long enough were refused as too repetitive. It's also only tested that a set tries its seeds in order, skips or refuses just when it should, and always has a scrap for the third hint.
- **All that's printed is only tested.** The proofs are about the puzzle before it's drawn. test/solve.py and test/sets.py solve 600 puzzles and 56 sets from their SVG files, by trying every tree, and compare the keys, answers and hints with that. test/layout.py checks that nothing on a page covers anything else. Other tests check that only a sheet's texts show who copied whom.
- **What a browser draws is only tested.** The other Python scripts in test/ have Chromium draw or print over a thousand puzzles, in many writing systems and in both directions. They check the order of words and numbers, the width of text, and that each page takes one sheet. They're skipped if Chromium isn't installed.
- **Saving is only tested.** It never overwrites or mixes pages, and leaves all of them or none after a kill, a power cut or a failing disk.

To check all of this, run `stet prove --thorough` and then `stet test --thorough --scripts`.

## Limits

- Prose of some 330 words or more gets pages that are taller than the paper, and so does a poem of more than about 40 lines. With `--count 1`, the HTML files shrink them to fit.
- A long title is squeezed onto one line.
- An empty `--out` folder is replaced, and loses its group.
- A "?" after a no-break space can be alone on a row.
- A line with only U+2800 (a blank Braille cell) or a control character is numbered in a poem.
- Only some Latin, Cyrillic and Greek letters are known to look alike. Persian ی and Arabic ي don't count as lookalikes, so a swap can be invisible.
- A full line of Persian can touch its line number.
- If a row ends between a number and the foreign word before it, the number is drawn as if it stood alone, on every manuscript.
- The program estimates widths, and works out directions from its own table for Unicode 17. No test looks at other browsers, or at fonts other than Liberation and DejaVu, so a much wider font could be squeezed harder, or run past its place.

NOTES.md has the finer rules, including those for verse, sets, lookalikes and text that runs from right to left.
