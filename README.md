# Who Copied Whose Manuscript

Makes a printable puzzle from a short passage. The passage goes down a family tree of scribes who drop, repeat or swap words. A visitor compares the surviving scraps with the original, and works out which was copied from which.

## Run it

    stet build
    tmp/main passages/alice.txt --out tmp/alice --level easy
    tmp/main --out tmp/bacon --level hard --seed 7 --title "Francis Bacon, Of Studies" < passages/books.txt

`--out` names a new or empty folder, which gets pages in SVG. They're A4, or 8.5 by 11 inches with `--paper letter`, and the puzzle is the same on both. Open them in a browser to print them.

- `sheet-1.svg` and on are for the visitor: the original, the scraps, a table to fill in and room to draw.
- `key-1.svg` and on are for you: the tree with each mistake on its branch, the evidence for a lost copy, and the finished table.

| `--level` | Scraps | Lost copies | Mistakes, at most | Fewest words |
|-|-|-|-|-|
| easy | 4 | 0 | 4 | 7 |
| medium (the default) | 6 | 0 | 8 | 11 |
| hard | 6 | 1 | 10 | 13 |
| expert | 8 | 1 | 14 | 17 |

The passage is UTF-8 text, and 40 to 70 words work best. One that repeats its words close together, or mixes left-to-right and right-to-left scripts, needs more than the fewest. Each run makes a new puzzle. To make one again, give the same passage with the level and seed that are at the foot of its pages, and `--verse` if it says "verse" there.

The exit code is 1 if the passage is too short or too repetitive, 2 for a wrong option or unreadable input, and 3 if the pages couldn't be saved.

## Poems

    tmp/main poem.txt --out tmp/poem --verse

`--verse` keeps your lines and stanzas, and works with every other option. Without it, they're run together.

- Each line that you typed starts a new line on every manuscript. They're numbered from 1, and the key and the hints use those numbers.
- A line ends at LF, CRLF or a lone CR. Other whitespace ends no line, and indentation isn't kept.
- Any run of blank lines between stanzas leaves one gap, a line high. Those at the start and the end leave none.
- A line that's too long for a scrap runs on below, at the same word in every copy. What runs on is indented, and has no number.

A poem needs no more words than prose, but a seed may make a different puzzle. One that takes more than about 40 lines, with its gaps and run-ons, gets pages that are taller than the paper.

## A set for a class

    tmp/main passages/alice.txt --out tmp/class --level easy --count 30

`--count`, from 1 to 60, makes that many puzzles, and no two have the same answer. Puzzle 1 has the given or drawn seed. Each next seed is tried in turn, with 0 after the largest, and is skipped if its answer is already in the set. The set is refused if any seed that's tried is, or as too repetitive if 1,000 seeds don't fill it.

Open these two in a browser, and print each once:
- `visitors.html` has every sheet, in order.
- `librarian.html` has the answers, then the hints, then every key.

Each page takes one sheet of paper. One that's taller than the paper is shrunk to fit, so a passage of many hundreds of words prints small. The same pages are there in SVG:
- `01-sheet-1.svg`, `01-key-1.svg` and on are what each puzzle's seed makes alone, with "Puzzle 1" in the top margin.
- `answers-1.svg` and on have a row for each puzzle, with its seed and each copy's parent.
- `hints-1.svg` and on have three slips to cut out for each puzzle. Hint 1 counts the different mistakes in each line, and hint 2 those in each scrap. Hint 3 says what one scrap was copied from. It's the first in the alphabet that wasn't copied from X.

## Marks, numbers and dashes

These print as typed, and no mistake falls on them, so a passage that has them needs more than the fewest words:
- **A lone mark** is anything between spaces that has no letter or digit, such as a dash, a symbol or one of the Quran's pause marks. Combining marks and tatweels (ـ) aren't letters here. The digits are 0 to 9 in any script, so a lone ½ or Ⅷ is a mark.
- **A number with a no-break space** (U+00A0 or U+202F) between two digits, such as 25 000, stays on one row, on the key too. Anywhere else a no-break space parts words. So does any other space between digits, even a thin one, and in Arabic or Hebrew the halves then run from right to left.
- **Words that a dash joins** are anything between spaces that has "—" or "--" with a letter or digit somewhere on each side, such as "advertise—you". A single hyphen, an en dash or any other dash makes one word, which can go wrong whole. A dash at a word's start or end travels with it.

A number with signs, such as 1914-1918 or 70%, looks the same on every manuscript and on the key, and a scribe can drop, repeat or move it whole. It looks as a browser shows what you typed, so after an Arabic word those two are `1918-1914` and `%70` from left to right. Whatever no scribe moved keeps its order, even a flag or a circled letter in Hebrew or Arabic. Where a row needs it for that, the page has an invisible direction mark.

There are two limits. A browser joins a number to a word just before it that runs against the passage, and in Hebrew or Arabic to a flag too, so no mistake falls on those or on the next word. And if a row ends between the two, the number is drawn as if it stood alone, on every manuscript.

## Lookalike letters

A swap of Cyrillic "сор" and Latin "cop" wouldn't show, so they count as the same word, and no mistake falls on either if they're within two words. Words still print as typed. In a passage that mixes these scripts, the letters in each column count as one, and so do their forms with the same accent:

| Latin | Aa | Bb | Cc | Dd | Ee | Ff | Hh | Ii | Jj | Kk | Mm | Nn | Oo | Pp | Qq | Ss | Tt | Vv | Ww | Xx | Yy | Zz |
|-|-|-|-|-|-|-|-|-|-|-|-|-|-|-|-|-|-|-|-|-|-|-|
| Cyrillic | Аа | Вв | Сс | Ԁԁ | Ее | | Нн | Іі | Јј | Кк | Мм | | Оо | Рр | Ԛԛ | Ѕѕ | Тт | Ѵѵ | Ԝԝ | Хх | Уу | |
| Greek | Αα | Ββ | | | Εε | Ϝϝ | Ηη | Ιι | Ϳϳ | Κκ | Μμ | Νν | Οο | Ρρ | | | Ττ | | | Χχ | Υυ | Ζζ |

Other lookalikes aren't known. No two letters of one script count as the same, so Greek ν, whose capital is an N, isn't also v, and Cyrillic һ isn't h.

## How sure the puzzles are

**Proved** of every puzzle that the program makes:
- **The key's tree fits the scraps' texts, and no other does** (src/answer.stet). Any tree that keeps the sheet's rules and gives the same scraps has the key's manuscripts, mistakes and parents, and the same copy lost. Two of those rules are easy to overlook: a lost copy was copied at least twice, and there are no more mistakes than the sheet says. That count rules out a mistake that nobody could see, such as a swap of "had had".
- **The letters and the lost copy** (src/puzzle.stet). No two manuscripts share a letter. O is the original, and X is the lost copy and no other. One copy is lost on the levels that say so, and none on the rest.
- **The mistakes** (src/scribe.stet, src/placement.stet and src/stemma.stet). Each has its full effect on its own words, and changes no others. None falls on a word that appears again within two words, or on anything that was found to be a lone mark, a number with a no-break space or words that a dash joins. The list of mistakes behind the sheet and the key has each one once, in the order of the passage.
- **The lines** (src/scraps.stet). They hold each word of the passage once, in order, and never split a swap. Each mistake is given the number of the line that it's in (src/captions.stet).
- **Verse** (src/scraps.stet and src/passage.stet). The poem's lines are numbered from 1. Each printed row has words from just one of them, and is marked as a run-on unless it starts that line. Gaps come between stanzas, and nowhere else. No scribe moves a word to another line.
- **A passage is too short for verse just when it's too short for prose** (src/puzzle.stet).

**Proved** of every set:
- **No two puzzles have the same answer** (src/puzzle_set.stet). For any two, some letter has a different parent. The set has as many puzzles as were asked for, and starts with the given seed.
- **Each puzzle is the one that its seed makes alone** (src/puzzle_set.stet). It has the same tree, mistakes and letters.
- **The answers and hint 3 are given each copy's real parent** (src/puzzle.stet and src/hints.stet). The hint's scrap is the first in the alphabet that wasn't copied from X. It's only tested that there always is one.

**Checked on every run,** with a proof that no puzzle can pass the checks and break these rules (src/stemma.stet, src/readings.stet and src/puzzle.stet):
1. A copy has all its parent's mistakes, and at least one more.
2. No mistake arises twice, and any two have a word between them, even on different branches.
3. A lost copy was copied at least twice.
4. Every way to explain a scrap's text by drops, repeats and swaps, with no two on the same word, includes all its real mistakes.

**Where the proofs stop:**
- **Reading the passage.** Finding its words, lines and stanzas is only tested, and so is telling which are lone marks, numbers with a no-break space or words that a dash joins.
- **Which words are the same.** Words that are typed alike are proved to count as one. It's only tested that "The" and "the," do, and the lookalikes in the table. Any other lookalikes count as different words, so a swap of two could be invisible on paper.
- **The pages.** The proofs are about the puzzle before it's drawn. All that's printed is only tested, including the key's tree, the rows of answers and the counts on the hints. So is the order in which a browser draws a row, which the program works out from its own table of directions, for Unicode 17.
- **Getting a puzzle at all.** The proofs would still hold if every passage that's long enough were refused as too repetitive.

**Only tested:**
- The pages. test/solve.py reads the SVG files of 280 puzzles in prose and 320 in verse, solves each sheet by trying every tree, and expects just one answer. It compares that with each scrap's lines, the sheet's counts and blank table, the key's tree, cards and table, and "How we know that X existed". In verse, the original has to have the typed lines and gaps, and every scrap the same numbers, gaps and run-ons.
- A set's pages. test/sets.py solves every sheet of 28 sets in prose and 28 in verse, and compares the answers' rows and all the words on the slips with that. A sheet or a key has to be the single run's, byte for byte, but for its number. An HTML file has to hold just its own pages, after an opening that's the same for every set on that paper.
- That a set tries its seeds in order, skips only those whose answers it has, and is refused when it should be.
- Where things are drawn. test/layout.py works that out from the SVG files, at every level, on both papers, and in prose and verse. Each card has to sit on its own branch and no other. No scrap, instruction, table, card, roundel or footer may cover another or leave its page, and nothing may cross a text. The two papers have to show the same things. In a set, each slip has to have dashed lines all around it, and each page of hints has to be full.
- How a browser draws the scraps. test/browser.py has Chromium draw over 500 sheets of prose and verse, in many scripts, in mixed directions and with invisible direction marks. Each line has to stay on its scrap, and show just its own mistakes.
- How a browser draws numbers and symbols. test/signs.py has Chromium draw over 600 puzzles, and compares the place of each character. A scrap has to be the original with just its own mistakes. A number has to look the same on the key, and in a passage that runs one way, the same as it was typed.
- How a browser draws the title. test/titles.py expects it to be centered, with its last mark at the end that its own words call for.
- How a browser draws the key's quotations. test/quotes.py gives it words of all lengths in many scripts. A line of several words has to keep three quarters of its natural width, and read in the passage's direction. It also repeats layout.py's checks with the texts' real widths.
- That a page prints on one sheet. test/printer.py has Chromium print a puzzle of each level on each paper. test/booklets.py has it print the HTML files, and expects each page whole on its own sheet, even a tall one. It also expects every page there to be parsed as its SVG file is, and the first to be drawn the same.
- That nothing on a sheet but the texts shows who copied whom. Sheets for different trees, with as many lines, are the same once their texts are taken out. So are sheets in verse where nothing runs on. The line breaks follow from the texts, and the letters are shuffled.
- That a long enough passage gets a puzzle with the right number of mistakes, and that one that's too short or too repetitive is refused.
- That saving doesn't overwrite or mix pages, and leaves all of them or none after a kill, a power cut or a failing disk.

The tests that use Chromium are skipped if it isn't installed. None looks at other browsers, or at fonts other than Liberation and DejaVu. The program estimates widths, so a much wider font could be squeezed harder, or run past its place.
