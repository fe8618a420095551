# Notes

## Open questions
None.

## Rules that must always hold
1. Every copy has all the mistakes of every copy that it descends from, and at least one of its own. No mistake is made by two scribes.
2. No mistake hides another, and no scrap can be explained without every one of its real mistakes.
3. Every mistake falls on whole words, and none falls on a word that has a twin or a lookalike within two words of it.
4. Only one tree fits the surviving texts. A tree doesn't count if it needs a mistake that changes nothing, such as a swap of "had had". The sheet rules those out by giving the number of mistakes, so it has to keep giving it.
5. A copy is withheld only if at least two separate branches prove that it existed.
6. Every key, row of answers and hint is true of the sheet that it's saved with or numbered for, and so are its line numbers. The key draws each mistake on the branch where it was made and on no other, and each scrap shows just the mistakes that the key gives it.
7. Nothing but the texts shows who copied whom, on a sheet or in the visitors' file, even in its source.
8. The original says what was typed. With `--verse`, it has just the typed lines and stanzas, in order, and each line of a scrap is a copy of the original's line with that number.
9. Whatever no scribe moved keeps its order on every manuscript. A number, with its signs, looks the same on every manuscript that has it, and in the key's quotations.
10. Nothing on a page hides any of its text.
11. The same passage, level, seed and choice of prose or verse make the same puzzle, with the same line breaks, on either paper, and alone or in a set.
12. No two puzzles in a set have the same answer. Two answers are the same if every letter, X too, has the same parent in both.
13. A passage is too short for verse just when it's too short for prose.

## Other rules
- The sheet shows the original. Without it nobody could tell which of two word orders is the mistake, and several trees would fit.
- A scrap is a whole copy. Only its margins are torn, because a missing piece of text could hide a mistake.
- The sheet shows its seed, so that a key can be matched to it. Anyone who has the program could make the key again from that, so rule 7 is about what a reader can see.
- No passage is refused for being too long.
- A page is taller than its paper only if it holds a single piece that wouldn't fit: a row of scraps, the tree, a table, or the sheet's heading with the original and the instructions.
- The sheet says how many different mistakes there are, and whether a copy is lost. The original is O, and a lost copy is X.
- Words are split at whitespace, so a language that's written without spaces needs them put in. The one exception is a no-break space in a number.
- Every copy breaks its lines where the original on the sheet does, which is where some copy, even the lost one, has no room for more. A line of verse runs on by the same rule, so one that fits the original may still run on.
- What runs on is indented by 6 mm, and has that much less room. A mistake in it counts for the line that it continues.
- In verse, no swap crosses the end of a typed line. The other rules about nearby words still reach across it, and so does a quotation on the key.
- A scribe may drop the only word of a line, or of what runs on. Its place stays empty on that scrap, and a line keeps its number.
- A typed line that has only invisible characters has no words, so it's blank.
- Capitals and punctuation travel with their word. Scribes keep off punctuated words where they can.
- A twin is the same word, whatever its capitals and punctuation, and the dotted and the dotless i count as one letter. Rule 3 goes by what's between spaces, so a lone mark, a number with no-break spaces and words that a dash joins each count as one, and "you" isn't the same as "advertise—you".
- A swap is of two neighboring words. A scribe makes one or two mistakes, and a short passage gets fewer, down to one each.
- A tree has two to four generations of copies, and two to four copies that nobody copied.
- A passage is refused as too repetitive after 200 tries that each break rule 2.
- A passage is set from right to left if more of its words run that way than the other. So is the title, by its own words.
- No mistake falls on a word that runs the other way from its passage, on the numbers that follow it or on the next word, since it could reorder the printed line. In such a passage none falls on a word with a bracket either, so it needs more than the fewest words.
- If such words start or end with a number whose signs are drawn with them, as in "says ٧٠٪ خصم", no mistake falls on the word beside it either, since the key would quote the number alone.
- A browser treats some symbols, such as a flag or Ⓐ, as left-to-right letters. In a right-to-left passage, one that's typed just before a number or a left-to-right word is drawn in a block with it, and counts as a word that runs the other way. Otherwise it holds no word in place, and an invisible mark keeps it apart from whatever a scribe brings next to it. It has no say in the passage's direction.
- Invisible marks that force the direction of a stretch of text (U+202A to U+202E, and U+2066 to U+2069) are left out. One that stands for a single letter (U+200E or U+200F) stays on its word, and counts as such a letter.
- In a right-to-left passage, a number with signs looks as it does after the last letter that was typed before it. In verse that has to be on its own line, and in prose it needn't. Where a row would draw it another way, an invisible mark (U+061C or U+200F) goes in front of it, and comes along if the text is copied out of the page.
- A line in a script that Times lacks, such as Armenian or Tamil, is stretched or squeezed to the width that was allowed for it. A line of unusually wide letters or symbols is squeezed to fit.
- A line of a quotation on the key keeps at least three quarters of its natural width, unless it has just one word. A long quotation takes more lines, on a taller card or row, but the rows of the sheet's blank table stay alike.
- The key's tree starts on its second page if it doesn't fit below the heading.
- The 1,000 seeds that a set may try include its first. A negative seed counts up to 0 and on.
- A set's page has its puzzle's number at the top right, in 17-point type. The margin is only 12 mm, so that's about 6 mm from the paper's edge, where all else keeps 10 mm away.
- Every page of answers repeats the title as well as the columns' headings. The hints have the title on their first page, outside the slips. Both have the level and the set's first and last seeds at the foot.
- A slip has only its puzzle's number, its own number and its hint. None mentions X, and hint 3 doesn't say how its scrap was chosen, since that would tell which were copied from X.
- The HTML files shrink a tall page only in print, and keep its proportions, so its puzzle's number is smaller too, and nearer the edge. On the screen the page has its full size.
