# Reviews

## 2027-01-09, of 66777c4

### What was tried
- 4,000 random passages in prose and verse, at every level, with mixed line ends, control and invisible characters, markup and odd titles. None panicked. In the 3,184 that were long enough, every page parsed, and every card named a line that has its mistake. Without the odd characters, an original in verse had just the typed lines and gaps.
- Arabic, Persian, Hebrew and French passages, drawn by Chromium, and a set's hints and answers.
- Songs with refrains, the same passage twice and a hundred times, sets of 60, the smallest seed, and up to 100,000 words.
- Input through a link and a pipe, and one of the program's own pages as the passage. Saving through a link, into a full folder, and by four runs at once, of which one saved and three were refused.

### Bugs

**1. In Arabic, dropping a line's first word can reverse the number after it, so the scrap shows a mistake that nobody made.**

    echo 'الحرب 1914-1918 غيرت وجه العالم كله وأسقطت أربع دول كبرى' |
      tmp/main --out tmp/war --level easy --seed 2

Open sheet-1.svg in Chromium.
- The right answer: the years look the same on every manuscript. No scribe touched them, and README.md says that a line has to "show just its own mistakes".
- What it did: from left to right, O, A, C and D show `1918-1914`, but B shows `1914-1918`. The key gives B one mistake, which is dropping the first word. A visitor sees a drop and a swap there, and so finds five mistakes where the sheet says four. The tree can still be found.

That happens for 21 of seeds 1 to 40. It also happened for 5 of 40 with `--verse` at the medium level, in a text of 39 words where such a range was second on its line. A percentage changes too: with `نحو 70% من سطح الأرض تغطيه مياه البحار والمحيطات الواسعة` and the same options, B shows `70%` and the rest show `%70`.

**2. A line that has only a blank Braille cell (U+2800) is numbered as a line of the poem.** This is a small one. People use that character to keep a stanza gap on sites that strip empty lines, so a pasted poem can have it.

    printf 'One, two,\nBuckle my shoe;\n\342\240\200\nThree, four,\nShut the door;\n' |
      tmp/main --out tmp/shoe --verse --level easy --seed 1

- The right answer: lines 1 to 4, with a gap after line 2. NOTES.md says that a line with only invisible characters is blank, and U+200B in the same place does give that.
- What it did: every manuscript has an empty line 3, and the last two lines are 4 and 5, on the key too.

A line that has only a control character is numbered as well. With the Ctrl-Z that ends some old text files, it shows "�" on every manuscript.

### For the owner to decide
These follow from README.md or NOTES.md, but could hurt a user.
- **Should a long poem be split between pages?** A poem of 48 short lines in 8 stanzas gets pages that are 327 and 349 mm tall. Chromium prints each on two sheets of A4, and the program gives no warning. `--count 1` is a way around it, since its HTML files shrink such pages.
- **Should Persian ی and Arabic ي count as lookalikes?** They're drawn alike inside a word, and text from two sources can have both. With `یک دو سه علیه عليه چهار پنج شش هفت هشت` at `--level easy --seed 14`, scrap C's own mistake is a swap of the fourth and fifth words. So A and C look the same, and the puzzle can't be solved. It takes the same word in both spellings, close together, which is rare.
- **Should a dash without spaces part two words?** In Dickinson's "Don’t tell! they’d advertise—you know!", a scribe can drop "advertise—you", or write "advertise—you they’d". The key counts one mistake, but a visitor would see two. It happened for 4 of seeds 1 to 5, with that stanza at `--verse --level hard`.
- **Should a no-break space part two words?** French puts one before "?" and "!", which then don't travel with their word. Dropping "infamie" from "cette infamie ?" left a row with just "?".
- **Should a scribe drop the only word of a run-on?** With the two lines "The sun is setting slowly over distant mountains" and "and night comes down again", at `--verse --level easy --seed 6`, scraps A and B seem to have two stanzas.
- **Should a whole book be refused?** 27,000 words take 15 s at the expert level, and 100,000 take 161 s. Nobody could use such a puzzle, but the wrong file could be given by mistake.

One more isn't noted anywhere. **Should an empty `--out` folder keep its group?** One that was shared, with mode 2770, came back with mode 750 and the runner's own group, so the others could no longer open it.

## 2027-01-09, second review, of 2b8659c

The code hasn't changed since the review above, so its two bugs still stand. The numbers here go on from those.

### What was tried
- 16 real rhymes and songs that repeat themselves, at every level, in prose and verse, with 40 seeds each and as sets of 30. Some were too short for a level, but none was refused as too repetitive.
- 400 made-up passages in English, Hebrew, Arabic and Persian with prices, ranges, signs and emoji, and real ones in Arabic, Persian, ancient Greek, Old English, Russian and Vietnamese. Chromium drew them, and each scrap was compared with its original, letter by letter.
- Every pair in the table of lookalikes, in both cases, with and without an accent. All 384 counted as one word.
- Options in odd orders and spellings, file names and a title that aren't UTF-8, and a long title. Saving to the working folder, and with limits on file size and open files. None of these lost a page or left half a folder.

### Bugs
All four are in right-to-left passages.

**3. Scribes drop, repeat and swap the Quran's pause marks, and the Arabic dash, as if they were words.** Online texts of the Quran often set a pause mark (U+06D6 to U+06DB) between spaces, as this one does.

    echo 'اللَّهُ لَا إِلَٰهَ إِلَّا هُوَ الْحَيُّ الْقَيُّومُ ۚ لَا تَأْخُذُهُ سِنَةٌ وَلَا نَوْمٌ ۚ لَهُ مَا فِي السَّمَاوَاتِ' |
      tmp/main --out tmp/pause --level easy --seed 8

- The right answer: every mistake is on a word. The sheet tells the visitor so, and NOTES.md says "No mistake falls on a lone dash or symbol".
- What it did: B's own mistake is a drop of the mark U+06DA, which is a small sign above the line. So a visitor who compares words finds three mistakes of the four, and can't tell B from its parent.

A mistake falls on a mark for 20 of seeds 1 to 40. This was read from the SVG files, since no font here has the marks.

The same goes for a lone tatweel (U+0640), which Arabic often uses as a dash. With `قال الجاحظ ـ وهو أديب من البصرة ـ إن الكتاب خير جليس` and the same options, A's only mistake is a dropped dash, and D's own is a doubled one. A mistake falls on one for 27 of 40 seeds, and for none with "—" in its place.

**4. In Arabic, a number with a no-break space between its thousands is printed backwards, even on the original.**

    printf 'تضم المكتبة نحو 25\302\240000 مخطوط قديم من بلاد المغرب والأندلس\n' |
      tmp/main --out tmp/number --level easy --seed 1

- The right answer: the original shows `25 000` from left to right, as Chromium shows the typed passage. NOTES.md does say that words are split at whitespace, but the original should still say what the librarian wrote.
- What it did: O, A, B and D show `000 25`. Only C shows `25 000`, and the key calls that a swap. This bears on the question about no-break spaces above.

**5. In Hebrew or Arabic, a flag emoji makes a scrap show a swap that nobody made.**

    echo 'מדינת ישראל 🇮🇱 בת 78 וכולנו חוגגים יחד ברחובות העיר' |
      tmp/main --out tmp/flag --level easy --seed 8

- The right answer: the flag is to the right of 78 on every manuscript. README.md says that a line has to "show just its own mistakes", and NOTES.md keeps mistakes off the word after one that runs the other way.
- What it did: in Chromium, B has the flag to the left of 78. The key gives B one mistake, which is dropping the word between them, so a visitor finds five where the sheet says four.

Some scrap is drawn out of order for 11 of seeds 1 to 40. A circled letter such as Ⓐ does it too. Unlike bug 1, it needn't be at the start of a line.

**6. A full line of Persian can be printed over its line number.** This is a small one.

    printf 'هر نفس که فرو می\342\200\214رود ممد حیات است\nو چون بر می\342\200\214آید مفرح ذات\n' |
      tmp/main --out tmp/sadi --verse --level easy --seed 2

- The right answer: the number stands clear. Rule 9 in NOTES.md says that nothing on a page hides any of its text.
- What it did: in Chromium with the DejaVu fonts, the last letter of line 1 runs into the "1" on A, B and D. It happens for 3 of seeds 1 to 40.

### For the owner to decide
- **Should a long title wrap?** It's squeezed onto one line, with no limit or warning. A credit of about 230 characters came out at under half its width, and was hard to read.
- **Should README.md warn of tall pages in prose too?** It does so only for poems and sets. At the medium level, prose gets a page that's taller than the paper from about 360 words on A4, and 330 on letter. See the question about long poems above.
- **Should an empty `--out` folder be filled where it is?** It's replaced by a new one. After `mkdir new; cd new`, a run with `--out "$PWD"` says that it saved three pages, but `ls` shows nothing until you enter the folder again. See the question about the folder's group above.
