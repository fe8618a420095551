# Notes

## Open questions
None.

## Rules that must always hold
1. Every copy has all the mistakes of every copy that it descends from, and at least one of its own. No mistake is made by two scribes.
2. No mistake hides another, and no scrap can be explained without every one of its real mistakes.
3. Every mistake falls on whole words, and none falls on a word that has a twin or a lookalike within two words of it.
4. Only one tree fits the surviving texts. A tree doesn't count if it needs a mistake that changes nothing, such as a swap of "had had". The sheet rules those out by giving the number of mistakes, so it has to keep giving it.
5. A copy is withheld only if at least two separate branches prove that it existed.
6. Every key, row of answers and hint is true of the sheet that it's saved with or numbered for, and so are its line numbers. The key draws each mistake on the branch where it was made and on no other, and each scrap shows just the mistakes that the key gives it.
7. Nothing but the texts shows who copied whom, on a sheet or in the visitors' file, even in its source.
8. The original says what was typed. With `--verse`, it has just the typed lines and stanzas, in order, and each line of a scrap is a copy of the original's line with that number.
9. Whatever no scribe moved keeps its order on every manuscript. A number, with its signs, looks the same on every manuscript that has it, and in the key's quotations.
10. Nothing on a page hides any of its text. README.md gives the known limits of this rule, and of rules 3, 8 and 9.
11. The same passage, level, seed and choice of prose or verse make the same puzzle, with the same line breaks, on either paper, and alone or in a set.
12. No two puzzles in a set have the same answer. Two answers are the same if every letter, X too, has the same parent in both.
13. A passage is too short for verse just when it's too short for prose.

## Other rules

### The tree and its mistakes
- A tree has two to four generations of copies, and two to four copies that nobody copied.
- A swap is of two neighboring words. A scribe makes one or two mistakes, and a short passage gets fewer, down to one each.
- Capitals and punctuation travel with their word. Scribes keep off punctuated words where they can.
- A passage is refused as too repetitive after 200 tries that each break rule 2. None is refused for being too long.

### What counts as a word
- Words are split at whitespace, so a language that's written without spaces needs them put in.
- The one exception is a no-break space (U+00A0 or U+202F) between two digits, as in 25 000, which keeps the number on one row, on the key too. Any other space between digits parts them, even a thin one, and in Arabic or Hebrew the halves then run from right to left.
- A lone mark is anything between spaces that has no letter or digit, such as a dash, a symbol or one of the Quran's pause marks. Combining marks and tatweels (ـ) aren't letters here. The digits are 0 to 9 in any script, so a lone ½ or Ⅷ is a mark.
- A dash joins words if "—" or "--" has a letter or digit somewhere on each side, with no space, as in "advertise—you". A single hyphen, an en dash or any other dash makes one word, which can go wrong whole. A dash at a word's start or end travels with it.
- Lone marks, numbers with a no-break space and words that a dash joins print as typed, and no mistake falls on them. Each counts as one word in rule 3's distance, and "you" is no twin of "advertise—you".
- A twin is the same word, whatever its capitals and punctuation. The dotted and the dotless i count as one letter.
- In a passage that mixes the scripts below, the letters in each column count as one, and so do their forms with the same accent. Words still print as typed. No two letters of one script count as the same, so Greek ν, whose capital is an N, isn't also v, and Cyrillic һ isn't h.

| Latin | Aa | Bb | Cc | Dd | Ee | Ff | Hh | Ii | Jj | Kk | Mm | Nn | Oo | Pp | Qq | Ss | Tt | Vv | Ww | Xx | Yy | Zz |
|-|-|-|-|-|-|-|-|-|-|-|-|-|-|-|-|-|-|-|-|-|-|-|
| Cyrillic | Аа | Вв | Сс | Ԁԁ | Ее | | Нн | Іі | Јј | Кк | Мм | | Оо | Рр | Ԛԛ | Ѕѕ | Тт | Ѵѵ | Ԝԝ | Хх | Уу | |
| Greek | Αα | Ββ | | | Εε | Ϝϝ | Ηη | Ιι | Ϳϳ | Κκ | Μμ | Νν | Οο | Ρρ | | | Ττ | | | Χχ | Υυ | Ζζ |

### The sheet and the key
- The sheet shows the original. Without it nobody could tell which of two word orders is the mistake, and several trees would fit. It also says whether a copy is lost.
- A scrap is a whole copy. Only its margins are torn, because a missing piece of text could hide a mistake. The scraps' letters are shuffled.
- Anyone who has the program could make the key again from the seed on the sheet, so rule 7 is about what a reader can see.
- Every copy breaks its lines where the original on the sheet does, which is where some copy, even the lost one, has no room for more.
- A page is taller than its paper only if it holds a single piece that wouldn't fit: a row of scraps, the tree, a table, or the sheet's heading with the original and the instructions.
- A line in a script that Times lacks, such as Armenian or Tamil, is stretched or squeezed to the width that was allowed for it. A line of unusually wide letters or symbols is squeezed to fit.
- A line of a quotation on the key keeps at least three quarters of its natural width, unless it has just one word. A long quotation takes more lines, on a taller card or row, but the rows of the sheet's blank table stay alike.
- The key's tree starts on its second page if it doesn't fit below the heading.

### Verse
- A line ends at LF, CRLF or a lone CR. Other whitespace ends no line, and indentation isn't kept.
- Any run of blank lines between stanzas leaves one gap, a line high. Those at the start and the end leave none. A typed line that has only invisible characters is blank.
- A line runs on where some copy has no room for more, at the same word in all of them, so one that fits the original may still run on. What runs on has no number, is indented by 6 mm, and has that much less room. A mistake in it counts for the line that it continues.
- No swap crosses the end of a typed line, so a seed may make a different puzzle in verse. The other rules about nearby words still reach across it, and so does a quotation on the key.
- A scribe may drop the only word of a line, or of what runs on. Its place stays empty on that scrap, and a line keeps its number.

### Sets
- Puzzle 1 has the given or drawn seed. Each next seed is tried in turn, and is skipped if its answer is already in the set. A negative seed counts up to 0 and on, and 0 follows the largest.
- A set is refused if any seed that's tried is, or as too repetitive if 1,000 seeds, including its first, don't fill it.
- `01-sheet-1.svg`, `01-key-1.svg` and on are the pages that each seed makes alone, with "Puzzle 1" at the top right in 17-point type. The margin is only 12 mm, so that's about 6 mm from the paper's edge, where all else keeps 10 mm away.
- `answers-1.svg` and on have a row for each puzzle, with its seed and each copy's parent. Every page repeats the title as well as the columns' headings.
- `hints-1.svg` and on have three slips to cut out for each puzzle, and the title on the first page, outside the slips. Hint 1 counts the different mistakes in each line, and hint 2 those in each scrap. Hint 3 says what one scrap was copied from.
- A slip has only its puzzle's number, its own number and its hint. None mentions X, and hint 3 doesn't say how its scrap was chosen, since that would tell which were copied from X.
- The answers and the hints have the level and the set's first and last seeds at the foot.
- Each page of an HTML file takes one sheet of paper. A tall one shrinks only in print, and keeps its proportions, so its puzzle's number is smaller too, and nearer the edge. On the screen it has its full size.

### Directions
- A passage is set from right to left if more of its words run that way than the other. So is the title, by its own words.
- A foreign word is one that runs the other way from its passage. No mistake falls on it, on the numbers that follow it or on the next word, since that could reorder the printed line. In such a passage none falls on a word with a bracket either.
- If foreign words start or end with a number whose signs are drawn with them, as in "says ٧٠٪ خصم", no mistake falls on the word beside it either, since the key would quote the number alone.
- A browser treats some symbols, such as a flag or Ⓐ, as left-to-right letters. In a right-to-left passage, one that's typed just before a number or a left-to-right word is drawn in a block with it, and counts as a foreign word. Otherwise it holds no word in place, and an invisible mark keeps it apart from whatever a scribe brings next to it. It has no say in the passage's direction.
- Invisible marks that force the direction of a stretch of text (U+202A to U+202E, and U+2066 to U+2069) are left out. One that stands for a single letter (U+200E or U+200F) stays on its word, and counts as such a letter.
- A scribe can drop, repeat or move a number with signs whole. It looks as a browser shows what was typed, so after an Arabic word, 1914-1918 and 70% are `1918-1914` and `%70` from left to right.
- In a right-to-left passage, that goes by the last letter that was typed before the number. In verse the letter has to be on the same line, and in prose it needn't. Where a row would draw the number another way, an invisible mark (U+061C or U+200F) goes in front of it, and comes along if the text is copied out of the page.
