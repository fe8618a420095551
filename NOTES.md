# Notes

## Open questions
- **Does the visitor see the original?** The spec doesn't say. The sheet shows it, because without it nobody could tell which of two word orders is the mistake, and several trees would fit.
- **Is a "scrap" a whole copy?** It is here. Only the margins are torn, because a missing piece of text could hide a mistake.
- **How short is a "short passage"?** No length is refused for being too long. Pages are A4, and one grows taller only when a single scrap wouldn't fit on it.

## Rules that must always hold
1. Every copy has all the mistakes of every copy that it descends from, and at least one of its own.
2. No mistake is made by two scribes.
3. No mistake hides another, and no scrap can be explained without every one of its real mistakes.
4. Only one tree fits the surviving texts.
5. A copy is withheld only if at least two separate branches prove that it existed.
6. The key is the answer to the sheet that it's saved with, and has each mistake on the branch where it was made.
7. Nothing on the sheet but the texts gives the answer away.
