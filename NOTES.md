# Notes

## Open questions
SPEC.md leaves these open. Each has the answer that the package gives today.

- **Does a word that a book uses five times count once, or five times?** Both counts are reported. The share is of running words (five times), since that's how often the child stumbles.
- **What if a word is on both of a child's lists?** It's unfamiliar. That can only make the recommended books easier.
- **Which books come first?** Those closest to the chosen share, so the hardest that are allowed. Ties go to the book that was added first.
- **Is a book with no unfamiliar word recommended?** No. It isn't a little hard, and it teaches nothing.
- **What about a word that the teaching order doesn't have, such as a name?** No level covers it, so it's unfamiliar unless it's one of the child's extra words.

## Rules that must always hold
1. A book's unfamiliar count is exactly what I'd get by checking every word in it.
2. My child's own lists always override the level: a troublesome word is unfamiliar, and any other extra word is known.
3. No recommended book goes over the share that I chose, not even by rounding.
4. No book that suits my child is passed over for one that suits them less.
5. The new words named for a book are all of its unfamiliar words, and no others.
6. A book that's refused leaves the library as it was, and adding a book never changes another's counts.
