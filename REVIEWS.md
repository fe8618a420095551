# Reviews

## 2027-01-09, of 66777c4

### What was tried
- 4,000 random passages in prose and verse, at every level, with mixed line ends, control and invisible characters, markup and odd titles. None panicked. In the 3,184 that were long enough, every page parsed, and every card named a line that has its mistake. Without the odd characters, an original in verse had just the typed lines and gaps.
- Arabic, Persian, Hebrew and French passages, drawn by Chromium, and a set's hints and answers.
- Songs with refrains, the same passage twice and a hundred times, sets of 60, the smallest seed, and up to 100,000 words.
- Input through a link and a pipe, and one of the program's own pages as the passage. Saving through a link, into a full folder, and by four runs at once, of which one saved and three were refused.

### Bugs

**1. In Arabic, dropping a line's first word can reverse the number after it, so the scrap shows a mistake that nobody made.**

    echo 'الحرب 1914-1918 غيرت وجه العالم كله وأسقطت أربع دول كبرى' |
      tmp/main --out tmp/war --level easy --seed 2

Open sheet-1.svg in Chromium.
- The right answer: the years look the same on every manuscript. No scribe touched them, and README.md says that a line has to "show just its own mistakes".
- What it did: from left to right, O, A, C and D show `1918-1914`, but B shows `1914-1918`. The key gives B one mistake, which is dropping the first word. A visitor sees a drop and a swap there, and so finds five mistakes where the sheet says four. The tree can still be found.

That happens for 21 of seeds 1 to 40. It also happened for 5 of 40 with `--verse` at the medium level, in a text of 39 words where such a range was second on its line. A percentage changes too: with `نحو 70% من سطح الأرض تغطيه مياه البحار والمحيطات الواسعة` and the same options, B shows `70%` and the rest show `%70`.

**2. A line that has only a blank Braille cell (U+2800) is numbered as a line of the poem.** This is a small one. People use that character to keep a stanza gap on sites that strip empty lines, so a pasted poem can have it.

    printf 'One, two,\nBuckle my shoe;\n\342\240\200\nThree, four,\nShut the door;\n' |
      tmp/main --out tmp/shoe --verse --level easy --seed 1

- The right answer: lines 1 to 4, with a gap after line 2. NOTES.md says that a line with only invisible characters is blank, and U+200B in the same place does give that.
- What it did: every manuscript has an empty line 3, and the last two lines are 4 and 5, on the key too.

A line that has only a control character is numbered as well. With the Ctrl-Z that ends some old text files, it shows "�" on every manuscript.

### For the owner to decide
These follow from README.md or NOTES.md, but could hurt a user.
- **Should a long poem be split between pages?** A poem of 48 short lines in 8 stanzas gets pages that are 327 and 349 mm tall. Chromium prints each on two sheets of A4, and the program gives no warning. `--count 1` is a way around it, since its HTML files shrink such pages.
- **Should Persian ی and Arabic ي count as lookalikes?** They're drawn alike inside a word, and text from two sources can have both. With `یک دو سه علیه عليه چهار پنج شش هفت هشت` at `--level easy --seed 14`, scrap C's own mistake is a swap of the fourth and fifth words. So A and C look the same, and the puzzle can't be solved. It takes the same word in both spellings, close together, which is rare.
- **Should a dash without spaces part two words?** In Dickinson's "Don’t tell! they’d advertise—you know!", a scribe can drop "advertise—you", or write "advertise—you they’d". The key counts one mistake, but a visitor would see two. It happened for 4 of seeds 1 to 5, with that stanza at `--verse --level hard`.
- **Should a no-break space part two words?** French puts one before "?" and "!", which then don't travel with their word. Dropping "infamie" from "cette infamie ?" left a row with just "?".
- **Should a scribe drop the only word of a run-on?** With the two lines "The sun is setting slowly over distant mountains" and "and night comes down again", at `--verse --level easy --seed 6`, scraps A and B seem to have two stanzas.
- **Should a whole book be refused?** 27,000 words take 15 s at the expert level, and 100,000 take 161 s. Nobody could use such a puzzle, but the wrong file could be given by mistake.

One more isn't noted anywhere. **Should an empty `--out` folder keep its group?** One that was shared, with mode 2770, came back with mode 750 and the runner's own group, so the others could no longer open it.
